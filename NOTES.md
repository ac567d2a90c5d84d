# Notes
## Open questions
- **May a delegation infer another's answers?** The mediator never shows them, but the spec has it
  circulate whole drafts that it chooses from those answers. So an adoption tells everyone that
  nobody objected, and a reader who knows the method can often tell, from how a price moves, who
  refused the last draft. We take "showing" literally. Sending each delegation only its own shares
  would hide more, but it could then not judge a draft by what its rivals get.
- **What stands if no draft is ever adopted?** The opening table does, and the result says that
  nobody voted on it.

## Rules that must always hold
1. Each stock's shares are whole tons, none is negative, and they add up to the stock's limit.
2. A draft is adopted only if nobody calls it worse and somebody calls it better.
3. My silence, or my late answer about an earlier draft, never counts as my consent.
4. No other delegation is shown my answers, on its pipe or in its transcript.
5. The talks end with the last draft that everybody accepted, however they end.
6. No delegation's program can hang the mediator, or outlive it.
