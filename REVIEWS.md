# Reviews

## 2027-01-09, at c3fe044
A second look, where the review below didn't. Two more bugs, both seen through the built server. That
review's two are still open, since the code hasn't changed.

Both use *bargain hunters*. Each picks the cheaper lunch whenever the prices differ. At one price,
she picks the lunch whose options' positions in their lists add up to less, or `b` if they're equal.
If asked, she'd buy at 398 and at no higher price. So she acts as if she'd pay 450, with each step up
a list worth 1, and no noise. The range is a *dear* lunch, with every feature's first option at 698,
and a *cheap* one, with every last option at 398. Studies have the default 12 learning pairs unless
it says otherwise, and nobody excludes anything.

### 1. Shares say the opposite of what every respondent answered
**Input.** Publish a study with features of 6, 3, 3 and 4 options, the prices 398 and 698, and
`ask_to_buy`. Have 2,000 bargain hunters complete it, and ask for the range's shares.

**Right answer.** The cheap lunch gets nearly everyone, and the dear one nearly nobody. They said that
they'd buy at 398 all 18,156 times, and refused at 698 all 11,844 times. They took the cheaper lunch
in all 6,979 pairs that had one. The model assumes more noise than theirs, and README.md guarantees
no margin, but no owner would accept the reverse of a unanimous answer. NOTES.md promises five points
with `ask_to_buy` and 2,000 respondents.

**What it did.** It gave the dear lunch 78.6% and the cheap one 0%, with no warning. `hit_rate` was 0.83
and `buy_hit_rate` 0.80, so the results look healthy. Each row here has 2,000 members, and should be
0%, 100% and 0%:

| Options | Prices | `ask_to_buy` | Dear | Cheap | `no_purchase` |
|-|-|-|-|-|-|
| 6, 3, 3, 4 | 398, 698 | Yes | 78.6% | 0% | 21.4% |
| The same | 398, 698 | No | 100% | 0% | |
| The same | 398, 498, 598, 698 | Yes | 0% | 2.3% | 97.7% |
| The same | 398, 498, 598, 698 | No | 56.6% | 43.4% | |
| 3, 2 | 398, 498, 598, 698 | Yes | 0% | 66.6% | 33.4% |

- It's worst when they agree about the order of the options. With each member's worths varied by a
  standard deviation of 2, the first three rows gave the cheap lunch 99%, 84% and 67%.
- On Spring bento with `ask_to_buy`, such members who preferred salmon and large would all buy a large
  tempura at 398. Alone, it got 78.6%.

### 2. In some studies with several prices, no learning pair ever differs in price
**Input.** Publish one feature of 20 fillings, with the prices 398, 498, 598 and 698. Have 2,000 bargain
hunters complete it, and ask for the range's shares.

**Right answer.** She's asked to trade an option for money, and the cheap lunch wins. README.md says
that the service learns each worth "in money", and only warns that "she never traded an option for
money" in a study with one price.

**What it did.** Both lunches had the same price in all 24,000 learning pairs. The dear lunch got 100%,
though they took the cheaper one in all 4,523 tests that had one, and `hit_rate` was 0.84.
- Members who ignore prices got the same shares. Both kinds were shown worths as low as -131.
- With worths varied by a standard deviation of 8, the dear lunch still got 48%.
- Sixteen fillings did the same. With `ask_to_buy` and 20, just 25 learning pairs differed in price,
  and `no_purchase` was 100%, though they said all 8,113 times that they'd buy at 398.
- With features of 6, 3, 3 and 4 options and 4 learning pairs, 92 of 8,000 differed in price, and the
  dear lunch got 100%. With 3 learning pairs, none differed.

### For the owner to decide
- **Shares stop for good somewhere between 3.7 and 4.4 million respondents.** At 4.4 million, a request
  for one lunch got 507 `over_memory`, "ask for less at a time", with half of the machine's memory
  free. Results still worked. README.md gives no such limit. I made that data by copying 2,000 surveys
  with a separate program, and opened it with this one.
- **A slow start can overwrite newer exclusions.** On a study where 20 of 960,000 lunches can be made,
  she sent `[]`, and 5 ms later a list of 15. The list got 200 first, and her survey ended with `[]`.
  The first request took 0.16 s, and the review below saw such starts take 12 s. Unlike an answer,
  this request names no pair, so a client has to wait for each reply, and README.md doesn't say so.
- **A survey that was started before bb47c59 keeps its old matching.** A member who excluded エビ under
  112ab98 is still shown ｴﾋﾞ by this program, until she sends her list again.
- **A list in one name is one ingredient.** If the planner types "egg, milk" for one option and "egg"
  for another, a member who excludes "egg" is still shown the first.
- **Shares miss five points on more studies, even at the assumed noise** and with a deviation of 80
  for every option. Without `ask_to_buy`, 2,000 members were up to 9 points off on 20 fillings, and 12
  on features of 20, 10, 10, 5 and 5 options. On README.md's four features they were up to 7 off if they
  never tap the wrong lunch, and under 3 if they do so 2% of the time, as in the tests. With one learning
  pair, which is allowed, a true share of 66% got 19%.

### What else I tried, and found right
- 339 studies of tiny and odd designs, with up to 40 learning pairs and prices from 1 to 1,000,000,
  answered in contrary patterns. Every survey completed, and every estimate was given.
- Ten more among 5,000 moved no share by over 0.25 points, even for a near tie in a crowd that agrees.
- Shares with `ask_to_buy` were within five points, at the assumed noise, with ten features, 20
  fillings, close prices, one price, and options that can only be made at the top price.
- Results and shares for 500,000, while 48 members answered and took answers back without a pause.
  Nothing was refused, and no member waited over 0.04 s. Shares for 3.7 million took under a minute.
- The first release's data opens with its worths and points, and that release refuses today's data.
- A demoted planner loses her routes at once, even on a retry with her old idempotency key.
- Three members filled a 256 MB server with idempotency keys until they got 507. Others could still
  join, start and complete a survey.

## 2027-01-09, at a9400cb
Two bugs, both seen through the built server. Neither is in the undo.

### 1. Shares are 13 to 19 points off when members agree about one feature and differ about another
**Input.** Publish README.md's Spring bento with `"ask_to_buy": true`, and have 2,000 members complete
it, excluding nothing. Draw each one's tastes from normal distributions:

| | Mean | Standard deviation |
|-|-|-|
| Each filling's worth | 0 | 120 |
| The worths of small and of large | -30 and 30 | 20 |
| What she'd pay | 550 | 100 |

So they disagree about fillings, and nearly all think that large is worth about 60 more. A lunch's
surplus is what she'd pay, plus its worths, less its price. She chooses the lunch with more, and would
buy it if that's above zero. Each answer has normal noise of 70, which is what the model assumes.
Then ask for the shares of these two ranges of salmon.

**Right answer.** Each figure is within five points of what those members would do without noise.
NOTES.md promises that for an ordinary study with `ask_to_buy` and 2,000 respondents. It doesn't
define "ordinary", but this is README.md's own study, at the assumed noise.

**What it did.** It gave these, with no warning:

| Range | True shares | Reply |
|-|-|-|
| Small at 398, large at 398 | 1.3%, 85.4% | 14.1%, 73.7% |
| Small at 398, large at 498 | 71.8%, 5.5% | 58.4%, 20.4% |

A planner would expect nearly four times the real sales of the large box at 498.
- Two more crowds of 2,000 were 13 to 14 points off. A crowd of 5,000 was 13 and 16 off.
- Without `ask_to_buy`, the errors were 19 and 22 points.
- On README.md's study of four features, with deviations of 120, 20, 80 and 80, take two lunches at
  398 that have the first option of each feature, except for the second feature's second and third.
  A true share of 0.4% got 19.5%. Twenty random ranges were all within five points.
- With a deviation of 80 for every option, as in the tests, all three ranges were within 1.3 points.
  With 100 for fillings and 40 for portions, the two above were 5 and 6 points off.

### 2. She's shown an ingredient that she excluded, if it's also listed with a space in it
**Input.** Publish this, and start its survey with `{"exclude": ["ごま油"]}` (sesame oil):

    {"title": "t", "points": 1, "prices": [500], "features": [{"name": "filling", "options": [
      {"name": "namul", "ingredients": ["ごま油"]},
      {"name": "karaage", "ingredients": ["ごま 油"]},
      {"name": "plain", "ingredients": []}]}]}

**Right answer.** `too_few_lunches`, since only plain is left. NOTES.md has rule 2, and says that
"ingredients match whatever their case, spacing, width and invisible characters".

**What it did.** It asked her to choose between plain and karaage, with `"ingredients": ["ごま 油"]`.

The same happens for "soy sauce" with "soysauce", or with a zero-width space in place of its space,
and for "sea food" with "seafood". It also happens for "egg" with a control character after it
(U+0000 or U+007F), and for "FINDIK" with its Turkish lower case, "fındık". The study's `ingredients`
list has both spellings, so she's safe only if she notices and excludes both.

### For the owner to decide
I tried the gaps that README.md and NOTES.md name, and these could hurt someone. The last two are new.
- **Two names for one food.** A member who excluded "shrimp" was shown "prawn". So it is with a
  straight and a curly apostrophe in "cow's milk". Nothing warns the planner.
- **An analyst can learn one member's exclusions.** With nine other accounts in the ten, `unserved`
  of 0.1 showed that she excluded shrimp. So did its fall to 0 when she deleted her account.
- **Points can be earned again.** Leaving and rejoining under the same name earned the 50 again.
- **Exclusions can cost her the points.** With salmon, shrimp and beef excluded, Spring bento can't
  be completed, and an undo gets `wrong_pair`.
- **The answer that completes a survey can't be taken back,** as the ticket says. It's always a test,
  so a slip there only affects the hit rates.
- **A study with very few lunches is slow to start.** Forty starts at once took up to 12 s. None was
  refused, and another study's start wasn't held up.
- **Other plausible crowds of 2,000 miss the five points too,** by less than in bug 1. Members who
  answer with no noise were up to 7.5 points off, with `no_purchase` too high. Where a tenth would
  buy anything and a tenth nothing, it was 7. Where 15% love tofu and the rest dislike it, it was 8.
- **A retry with an idempotency key can show an old pair.** Answer pair 1 with a key, undo, and send
  that answer again: the reply is the stored 200, with pair 2 and `answered` 1, though she has pair 3
  and `answered` 0. Nothing is saved twice. README.md said otherwise, and is corrected.

### What else I tried, and found right
- 397 members took random walks of answers, undos and new exclusions, with every request sent twice
  at once, a close, and four kills of the server. In 1,381 undos, none took back two answers or
  showed an excluded ingredient, and each member was paid once.
- Odd bodies: repeated, unknown and null fields, numbers at their edges, and the longest names in
  characters that expand. Retries with a key, after new exclusions, after a restart and by another
  member.
- Strangers and members on staff routes, a stranger who takes a deleted admin's name, paging, deletions
  across a ten, and deleting an account with 3,000 completed surveys.
- Shares for crowds who would buy nothing or everything, who mostly exclude beef, or who differ in how
  much price matters, and for studies with one price or with prices of 1 and 1,000,000.
- Shares for 20,000 took 2 s. Eight at once didn't hold up members' answers.
- A second server on the same data is refused. A journal that's cut short opens at its last whole
  change, and the log says so. One that's emptied is refused.
