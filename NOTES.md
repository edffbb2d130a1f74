# Notes

## Open questions
- **Should closing day itself be batched?** The spec asks for full batches only *before* closing day, so from its first minute each poem goes out as soon as it settles, and a judge who watches can see that day's order of arrival. To avoid that, set `closing_day` to the day after the deadline.
- **Should late entries be refused?** The spec doesn't say, so entries, revisions and withdrawals are all still taken after closing day.
- **Should a batch need several poets?** The minimum counts poems, so one poet can fill a batch.

## Rules that must always hold
1. A judge reads exactly the bytes that the poet sent, or nothing.
2. No poem with its poet's listed name or contact details reaches a judge, unless the secretary has approved that very text.
3. A copy's name, its times and its place in its batch say nothing about who sent it or when.
4. Before closing day, no judge is given fewer new poems at once than the minimum batch.
5. A poem keeps its number through every revision, and no other poem ever gets that number.
6. A withdrawn poem is left in no judge's folder.
7. No judge has a poem by a poet with whom they've declared a conflict.
