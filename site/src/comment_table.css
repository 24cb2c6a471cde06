.words { display: grid; grid-template-columns: minmax(0, 1fr) }
blockquote { font-size: 1rem }
small { display: block }

@media (width >= 60rem) { small { width: 14rem } }
