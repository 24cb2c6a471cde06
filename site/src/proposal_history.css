h3 { font-size: 1rem }
dl { margin-block: 0 }
dd:last-child { margin-bottom: 0 }
