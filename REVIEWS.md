# Reviews

## 2027-01-09, at a9400cb
Two bugs, both seen through the built server. Neither is in the undo.

### 1. Shares are 13 to 19 points off when members agree about one feature and differ about another
**Input.** Publish README.md's Spring bento with `"ask_to_buy": true`, and have 2,000 members complete
it, excluding nothing. Draw each one's tastes from normal distributions:

| | Mean | Standard deviation |
|-|-|-|
| Each filling's worth | 0 | 120 |
| The worths of small and of large | -30 and 30 | 20 |
| What she'd pay | 550 | 100 |

So they disagree about fillings, and nearly all think that large is worth about 60 more. A lunch's
surplus is what she'd pay, plus its worths, less its price. She chooses the lunch with more, and would
buy it if that's above zero. Each answer has normal noise of 70, which is what the model assumes.
Then ask for the shares of these two ranges of salmon.

**Right answer.** Each figure is within five points of what those members would do without noise.
NOTES.md promises that for an ordinary study with `ask_to_buy` and 2,000 respondents. It doesn't
define "ordinary", but this is README.md's own study, at the assumed noise.

**What it did.** It gave these, with no warning:

| Range | True shares | Reply |
|-|-|-|
| Small at 398, large at 398 | 1.3%, 85.4% | 14.1%, 73.7% |
| Small at 398, large at 498 | 71.8%, 5.5% | 58.4%, 20.4% |

A planner would expect nearly four times the real sales of the large box at 498.
- Two more crowds of 2,000 were 13 to 14 points off. A crowd of 5,000 was 13 and 16 off.
- Without `ask_to_buy`, the errors were 19 and 22 points.
- On README.md's study of four features, with deviations of 120, 20, 80 and 80, take two lunches at
  398 that have the first option of each feature, except for the second feature's second and third.
  A true share of 0.4% got 19.5%. Twenty random ranges were all within five points.
- With a deviation of 80 for every option, as in the tests, all three ranges were within 1.3 points.
  With 100 for fillings and 40 for portions, the two above were 5 and 6 points off.

### 2. She's shown an ingredient that she excluded, if it's also listed with a space in it
**Input.** Publish this, and start its survey with `{"exclude": ["ごま油"]}` (sesame oil):

    {"title": "t", "points": 1, "prices": [500], "features": [{"name": "filling", "options": [
      {"name": "namul", "ingredients": ["ごま油"]},
      {"name": "karaage", "ingredients": ["ごま 油"]},
      {"name": "plain", "ingredients": []}]}]}

**Right answer.** `too_few_lunches`, since only plain is left. NOTES.md has rule 2, and says that
"ingredients match whatever their case, spacing, width and invisible characters".

**What it did.** It asked her to choose between plain and karaage, with `"ingredients": ["ごま 油"]`.

The same happens for "soy sauce" with "soysauce", or with a zero-width space in place of its space,
and for "sea food" with "seafood". It also happens for "egg" with a control character after it
(U+0000 or U+007F), and for "FINDIK" with its Turkish lower case, "fındık". The study's `ingredients`
list has both spellings, so she's safe only if she notices and excludes both.

### For the owner to decide
I tried the gaps that README.md and NOTES.md name, and these could hurt someone. The last two are new.
- **Two names for one food.** A member who excluded "shrimp" was shown "prawn". So it is with a
  straight and a curly apostrophe in "cow's milk". Nothing warns the planner.
- **An analyst can learn one member's exclusions.** With nine other accounts in the ten, `unserved`
  of 0.1 showed that she excluded shrimp. So did its fall to 0 when she deleted her account.
- **Points can be earned again.** Leaving and rejoining under the same name earned the 50 again.
- **Exclusions can cost her the points.** With salmon, shrimp and beef excluded, Spring bento can't
  be completed, and an undo gets `wrong_pair`.
- **The answer that completes a survey can't be taken back,** as the ticket says. It's always a test,
  so a slip there only affects the hit rates.
- **A study with very few lunches is slow to start.** Forty starts at once took up to 12 s. None was
  refused, and another study's start wasn't held up.
- **Other plausible crowds of 2,000 miss the five points too,** by less than in bug 1. Members who
  answer with no noise were up to 7.5 points off, with `no_purchase` too high. Where a tenth would
  buy anything and a tenth nothing, it was 7. Where 15% love tofu and the rest dislike it, it was 8.
- **A retry with an idempotency key can show an old pair.** Answer pair 1 with a key, undo, and send
  that answer again: the reply is the stored 200, with pair 2 and `answered` 1, though she has pair 3
  and `answered` 0. Nothing is saved twice. README.md said otherwise, and is corrected.

### What else I tried, and found right
- 397 members took random walks of answers, undos and new exclusions, with every request sent twice
  at once, a close, and four kills of the server. In 1,381 undos, none took back two answers or
  showed an excluded ingredient, and each member was paid once.
- Odd bodies: repeated, unknown and null fields, numbers at their edges, and the longest names in
  characters that expand. Retries with a key, after new exclusions, after a restart and by another
  member.
- Strangers and members on staff routes, a stranger who takes a deleted admin's name, paging, deletions
  across a ten, and deleting an account with 3,000 completed surveys.
- Shares for crowds who would buy nothing or everything, who mostly exclude beef, or who differ in how
  much price matters, and for studies with one price or with prices of 1 and 1,000,000.
- Shares for 20,000 took 2 s. Eight at once didn't hold up members' answers.
- A second server on the same data is refused. A journal that's cut short opens at its last whole
  change, and the log says so. One that's emptied is refused.
