/* Three times don't fit side by side on a phone. */
.fields { grid-auto-flow: row; grid-template-columns: repeat(auto-fit, minmax(8.5rem, 1fr)) }
