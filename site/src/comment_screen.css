.columns { align-items: start }
