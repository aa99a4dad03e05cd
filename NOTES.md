# Notes

## Open questions
None.

## Rules that must always hold
1. I'm never shown a lunch that can't be made, or one with an ingredient that I excluded, however
   it's spaced and whenever I started.
2. If my lunches allow it, I'm asked to trade options for money.
3. My answers to the test comparisons, and what I say there about buying, never feed my scores or
   any share. None of my comparisons counts twice in the hit rate.
4. An answer that I took back counts for nothing, in my worths, my `would_pay` or any total. Sending
   the same request twice never takes back two.
5. Completing a survey earns me its points exactly once, whatever I chose or said about buying, and
   without waiting for anyone else.
6. Nobody else can answer for me, or read my survey, including what I said about buying. Staff see
   only totals, and unless my survey makes up a ten, completing it changes none but `completed`.
7. A share estimate counts each respondent once, and never for a lunch that she excluded, in any
   spelling.
8. Raising a lunch's price never raises its share, or lowers `no_purchase`, beyond 0.0001 of
   rounding.
9. Only a planner can publish a study, and it doesn't change under the people who are answering it.

## Other rules
These are the ones that neither SPEC.md nor README.md gives.

### Studies and accounts
- Prices are whole numbers from 1 to 1,000,000, in the smallest unit, such as yen. A study gives 0 to
  1,000,000 points. Names have up to 80 characters, and a member may send 6,000 to exclude.
- An impossible combination rules out every lunch that has all of its options. With `price_below`,
  it only rules out those that cost less than that.
- A study is refused unless two lunches can be made, or if it repeats a name or a price.
- A study with very few possible lunches is accepted, though it's slow to start. With 20 in a
  million, each start can take over a second of CPU, and many at once get 503. So it is if it lists
  several prices, and nearly all of her lunches have just one of them.
- `ask_to_buy` is false by default. It's shown with the study, but not in the list of studies.
- A survey that was started before its study closed goes on as usual, and earns its points.
- Deleting an account deletes its surveys and points, so they leave the results at once. The tens
  are then made from the surveys that remain.
- The only admin can delete her own account. To get another, restart with a new `ADMIN_NAME`.

### Exclusions
- Ingredients match whatever their case and width (ｴﾋﾞ is エビ), and whatever spaces, control
  characters or invisible characters they have, anywhere. i, I, ı and İ are one letter, and ' and ’
  one mark. Features and options match exactly.
- Exclusions belong to one survey. She sends a list for each, even an empty one, and a name that the
  study doesn't have is refused.
- If they leave fewer than two lunches, her survey waits, incomplete, and earns nothing. She's then
  being asked no pair, so an answer or an undo gets 409 `wrong_pair`.
- Changing them keeps her answers, and the one that she can take back. It replaces her pair with one
  that has a new number. She can't change them once the survey is complete, but sending the same
  ingredients again is always accepted, and changes nothing.
- A published study keeps its spellings, even two that now match. Before the server takes requests,
  each saved list of exclusions grows to cover them all, and if that can't be saved, it doesn't
  start. An unfinished survey whose list grows is as if she had sent it again, once. A complete one
  only gains the spellings, and keeps its points and its place in the tens.

### Pairs and answers
- A *trade* is a pair that differs in both options and price. At least a third of her learning pairs
  so far, rounded up, are trades, for as long as her menu has one that she hasn't answered. So her
  first pair is one. If she has fallen behind, each new pair is a trade until she catches up, and a
  survey that was already under way may end short.
- If her menu runs out of new pairs, they repeat, so that she can still complete the survey. A pair
  differs only in price when no other is possible, though one that's asked again after an undo may do
  so when she has since widened her menu.
- A test pair isn't marked, though any member can see how many of each kind a study has.
- An answer gets 400 if it lacks a `would_buy` of true or false in a study that asks, or has one, even
  as null, in a study that doesn't. Otherwise, an answer to any pair but the current one gets 409.
  Either way it changes nothing.
- After an undo, the pair that's asked again has its lunches on the same sides. An undo is refused
  with the first reason in README.md's table that applies. Its `pair` is read as an answer's is, so a
  number that doesn't fit in 64 bits gets 400.
- She only sees her worths at the end. Each is relative to the average option of its feature, and
  options that she excluded are left out.

### Results and shares
- A test is counted as `skipped` if it differs only in price, or repeats one of her learning pairs or
  earlier tests, whichever way round and whatever she chose. Each test also adds one to any
  `buy_tests`, by the surplus of the lunch that she chose, from the figures that she's shown. A
  surplus of zero is `tied`, and in either hit rate a tie is half right.
- With no surveys counted, the test counts are 0 and the hit rates are null. `started` and
  `completed` are always up to the minute.
- Surveys that were saved before totals moved in tens come first, in the order of their awards'
  times. Within one millisecond, they go by member id.
- A proposed lunch has to be one that can be made, at a price within the study's range.
- The same answers and exclusions give the same shares, whichever members gave them.
- An *ordinary* study has up to four features and 20 options in all, 12 learning pairs, and prices
  like 398, 498, 598 and 698. On one of those, shares for 20,000 take at most 15 s. With 5,000 or more
  respondents, ten more move no share, nor `no_purchase`, by over half a point.
- On an ordinary study with 2,000 respondents, each share and `no_purchase` is within five points of
  the truth, with or without `ask_to_buy`, though about one crowd in 300 may just miss by chance.
  That covers crowds whose worths, and what they'd pay, are normally distributed, with noise of
  about 70 and a standard deviation of 80 to 120 for each feature's worths. It also covers a feature
  that they agree about, with a deviation of 20, as on Spring bento where fillings have 120 and
  portions 20. On a larger study, a near tie in such a feature is only covered with `ask_to_buy`.
- If 2,000 respondents always took the cheaper lunch, the cheapest gets at least 90% beside the
  dearest, so long as they said that they'd buy it. That holds with 4 learning pairs too.
