.tool-picker { --gap: .375rem }

/* A list of T numbers is one row, which may be long. */
.tool-picker :global([role=option]) { max-width: min(33rem, 85vw); white-space: normal }
.tool-picker :global([role=option]:has(.no-tool)) { display: none }
