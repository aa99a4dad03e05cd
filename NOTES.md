# Notes

## Open questions
None.

## Rules that must always hold
1. I'm never shown a lunch that can't be made.
2. I'm never shown a lunch with an ingredient that I excluded, however it's spaced and whenever I
   started.
3. My answers to the test comparisons, and what I say there about buying, never feed my scores or
   any share.
4. Completing a survey earns me its points exactly once, whatever I chose. Saying that I wouldn't
   buy never costs me points.
5. Nobody else can answer for me, or read my survey, including what I said about buying. Staff see
   only totals.
6. A share estimate counts each respondent once, and never for a lunch that she excluded, in any
   spelling.
7. Only a planner can publish a study, and it doesn't change under the people who are answering it.
8. Unless it makes up a ten, completing my survey changes nothing that staff see but `completed`.
9. My points never wait for anyone else.
10. None of my comparisons counts twice in the hit rate.
11. Raising a lunch's price never raises its share, or lowers `no_purchase`, beyond 0.0001 of
    rounding.
12. An answer that I took back counts for nothing, in my worths, my `would_pay` or any total.
13. Sending the same request twice never takes back two of my answers.
14. If my lunches allow it, I'm asked to trade options for money.

## Other rules
- Anyone may sign up, and points are by account.
- Prices are whole numbers from 1 to 1,000,000, in the smallest unit, such as yen. A study gives 0 to
  1,000,000 points. Names have up to 80 characters, and she may send 6,000 to exclude.
- An impossible combination rules out every lunch that has all of its options. With `price_below`,
  it only rules out those that cost less than that.
- A study is refused unless two lunches can be made, or if it repeats a name or a price.
- A study with very few possible lunches is accepted, though it's slow to start. With 20 in a
  million, each start can take over a second of CPU, and many at once get 503. So it is if it lists
  several prices, and nearly all of her lunches have just one of them.
- Ingredients match whatever their case and width (ｴﾋﾞ is エビ), and whatever spaces, control
  characters or invisible characters they have, anywhere. i, I, ı and İ are one letter, and ' and ’
  one mark. Synonyms are separate ingredients. Features and options match exactly.
- Exclusions belong to one survey. She sends a list for each, even an empty one, and a name that the
  study doesn't have is refused.
- A member whose exclusions leave fewer than two lunches earns nothing. Her survey waits, incomplete.
- Changing exclusions keeps her answers, with what she said about buying, and replaces the pair with
  one that has a new number. She can't change them once the survey is complete.
- A study that's already published keeps its spellings, even two that now match. Before the server
  takes requests, each saved list of exclusions grows to cover them all. If that can't be saved, it
  doesn't start.
- An unfinished survey whose list grows is as if she had sent it again, once. A complete one only
  gains the spellings, and keeps its points and its place in the tens.
- She always picks one of the two lunches. Unless the study has `ask_to_buy`, shares don't say how
  many would buy none, and no reply has `would_pay`, `buy_tests`, `buy_hit_rate` or `no_purchase`.
- `ask_to_buy` is false by default and for saved studies. It's shown with the study, but not in the
  list of studies.
- With `ask_to_buy`, every answer needs `would_buy`, true or false, and without it none may have it,
  even as null. Otherwise the answer gets 400 and changes nothing, whichever pair it's for.
- An answer to any pair but the current one gets 409 and changes nothing.
- Until her survey is complete, she can take back her latest answer, with what she said about buying,
  even once the study has closed. She has to answer again before she can take back another. An
  answer that was saved before there was an undo can't be taken back.
- She's then asked that answer's pair again, on the same sides and with the next number. If she has
  since excluded an ingredient of either lunch, her answer is still taken back, and she gets a new
  pair instead.
- Changing exclusions doesn't change which answer she can take back. While they leave too few
  lunches she's being asked no pair, so an undo gets 409 `wrong_pair`.
- An undo is refused with the first that applies of 400, 404, and 409 `complete`, `wrong_pair` and
  `nothing_to_undo`, and then changes nothing. Its `pair` is read as an answer's is, so a number
  that doesn't fit in 64 bits gets 400.
- A test pair isn't marked, though any member can see how many of each kind a study has.
- She only sees her worths at the end. Each is relative to the average option of its feature, and
  options that she excluded are left out. A study with one price still gives worths.
- With `ask_to_buy`, she then sees `would_pay` too: the most that she'd pay for a lunch of average
  options, which may be negative. What she says about buying also informs her worths, and so her next
  pair. A lunch's surplus is `would_pay`, plus its worths, less its price, and she's predicted to buy
  it if that's above zero.
- If her menu runs out of new pairs, they repeat, so that she can still complete the survey. A pair
  differs only in price when no other is possible, though one that's asked again after an undo may do
  so when she has since widened her menu.
- A *trade* is a pair that differs in both options and price. At least a third of her learning pairs
  so far, rounded up, are trades, for as long as her menu has one that she hasn't answered. So her
  first pair is one. If she has fallen behind, each new pair is a trade until she catches up, and a
  survey that was already under way may end short. A new menu has a trade whenever her lunches do.
- A test is counted as `skipped` if it differs only in price, or repeats one of her learning pairs or
  earlier tests, whichever way round and whatever she chose. In the hit rate, a tie is half right.
- Each test adds one to `buy_tests`, by the surplus of the lunch that she chose, from the figures that
  she's shown. Zero is `tied`, and half right. It's `skipped` just if she chose that lunch, at that
  price, in an earlier pair of either kind.
- A survey that was started before its study closed can still be completed, and earns its points.
- With no surveys counted, the test counts are 0 and the hit rates are null. `started` and
  `completed` are always up to the minute.
- Surveys that were saved before totals moved in tens come first, in the order of their awards'
  times. Within one millisecond, they go by member id.
- The same answers and exclusions give the same shares, whichever members gave them.
- On an ordinary study with 5,000 or more respondents, ten more move no share, nor `no_purchase`, by
  over half a point. Up to 20,000, every respondent informs what they're found to have in common.
- On an ordinary study, shares for 20,000 take at most 15 s. An *ordinary* study has up to four
  features and 20 options in all, 12 learning pairs, and prices like 398, 498, 598 and 698.
- On an ordinary study with 2,000 respondents, each share and `no_purchase` is within five points of
  the truth, with or without `ask_to_buy`, though about one crowd in 300 may just miss by chance.
  That covers crowds whose worths, and what they'd pay, are normally distributed, with noise of
  about 70 and a standard deviation of 80 to 120 for each feature's worths.
- The five points also cover a feature that they agree about, with a deviation of 20, as on Spring
  bento where fillings have 120 and portions 20. On a larger study, a near tie in such a feature is
  only covered with `ask_to_buy`. README.md says where shares aren't to be trusted.
- If 2,000 respondents always took the cheaper lunch, the cheapest gets at least 90% beside the
  dearest, so long as they said that they'd buy it. That holds with 4 learning pairs too.
- A proposed lunch has to be one that can be made, at a price within the study's range. Respondents
  who excluded something in every lunch are `unserved`, and ties are split. With `ask_to_buy`, any
  other respondent is in `no_purchase` unless a lunch that she can eat has a surplus above zero. The
  shares, `unserved` and `no_purchase` add up to exactly 1.
- Deleting an account deletes its surveys and points, so they leave the results at once. The tens
  are then made from the surveys that remain.
- Staff can take surveys like any member.
- The only admin can delete her own account. To get another, restart with a new `ADMIN_NAME`.
