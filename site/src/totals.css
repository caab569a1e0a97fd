/* The table's columns are all one width, and it would cut a longer heading short. */
.totals :global(th), .totals :global(th *) { white-space: normal; }
