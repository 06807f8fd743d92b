/* What the results share with the pause is in style.css. The table's cells are data_table's own
   elements, so they need :global. */

.farewell {
  color: inherit;
  font-size: 1.15rem;
  font-style: italic;
}

.verdict b, .line-yellow { color: var(--yellow); }
.unsaved, .line-red { color: var(--red); }
.line-green { color: var(--green); }
.line-blue { color: var(--blue); }

/* The results keep to the right, so that the cabins can be seen coming in. */
@media (min-width: 900px) {
  .arrivals { margin-right: calc((100vw - 36rem) / 8); }
}

/* On a phone, the words shrink and the headings wrap, so that all five columns fit. */
@media (max-width: 640px), (max-height: 480px) {
  .farewell { font-size: 0.88rem; }
  .arrivals :global(table :is(th, td)) { padding: 0.25rem 0.3rem; font-size: 0.88rem; white-space: normal; }
}

/* On the narrowest, such as one that's 320 wide, they'd still scroll sideways without this. */
@media (max-width: 370px) {
  .arrivals :global(table :is(th, td)) { padding-inline: 0.15rem; font-size: 0.78rem; }
}

/* On a phone held sideways, the rows close up, so that the results don't scroll. */
@media (max-height: 480px) {
  .arrivals { max-height: calc(100dvh - 1rem); }
  .arrivals :global(table :is(th, td)) { height: auto; padding-block: 0.15rem; }
}

/* On the shortest, such as one that's 320 high, they close right up to make room for the line that
   says that a time couldn't be saved. */
@media (max-height: 340px) {
  .arrivals:has(.unsaved) :global(table :is(th, td)) { padding-block: 0; }
}
