/* Nobody can type a box or an icon, and both print even with backgrounds off. Being a block also
   keeps a mark and the words around it from setting each other's direction. */
.withheld { display: inline-block; padding: 0 .4em; border: 1.5px solid var(--foreground); border-radius: .3em; background: var(--muted); color: var(--foreground); font: 600 .8125rem / 1.4 var(--font-sans); white-space: normal }
.withheld :global(svg) { display: inline; width: 1em; height: 1em; margin-inline-end: .3em; vertical-align: -.125em }
