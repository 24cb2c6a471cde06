blockquote { padding: 0; border: 0; font-size: 1rem }
small { display: block }

@media (width >= 60rem) { small { width: 14rem } }
