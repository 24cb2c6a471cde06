form.card { max-width: 46rem }
form.card :global(textarea) { min-height: 10rem }
