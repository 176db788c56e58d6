.verse { font-family: var(--serif); font-size: var(--verse-size, 1.25rem); line-height: 1.4 }

/* A line that's too long for a phone turns over with an indent, as it would in a book. */
.verse span { display: block; padding-left: 1em; text-indent: -1em }
