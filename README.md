# Lunch Box Tradeoff Survey

This is an HTTP service that helps a convenience store chain find out which new boxed lunch its
loyalty members would buy. A planner lists the fillings, portions and prices to study. Each member is
shown pairs of imaginary lunches, and the service learns from her choices what each option is worth to
her, in money. An analyst can then propose a range of lunches, and see what share of the members would
take each one.

## Running a study
You need `stet`, and for this example, `curl` and `python3`. Build the server and start it:

    stet build
    ADMIN_NAME=boss ADMIN_PASSWORD='a long password' tmp/main

It listens on `HOST` and `PORT` (127.0.0.1:8080), and keeps its data in the folder `DATA` (data/).
Run the rest in another shell, against a server that has no data yet.

**First, the admin logs in and publishes a study.** Here tempura can't be made small, and wagyu can't
be made for less than 598.

```sh
field() { python3 -c 'import json, sys; print(json.load(sys.stdin)[sys.argv[1]])' "$1"; }
api() { token=$1 route=$2; shift 2; curl -s "127.0.0.1:8080$route" -H "Authorization: Bearer $token" "$@"; echo; }
enter() { curl -s 127.0.0.1:8080/$1 --json "{\"name\": \"$2\", \"password\": \"a long password\"}" | field token; }

boss=$(enter login boss)
study=/studies/$(api $boss /studies --json '{
  "title": "Spring bento", "points": 50, "prices": [398, 498, 598, 698],
  "features": [
    {"name": "filling", "options": [
      {"name": "salmon", "ingredients": ["salmon"]},
      {"name": "tempura", "ingredients": ["shrimp", "wheat"]},
      {"name": "wagyu", "ingredients": ["beef"]}]},
    {"name": "portion", "options": [
      {"name": "small", "ingredients": []},
      {"name": "large", "ingredients": []}]}],
  "impossible": [
    {"options": {"filling": "tempura", "portion": "small"}},
    {"options": {"filling": "wagyu"}, "price_below": 598}]}' | field id)
```

**Next, Ann joins and starts her survey.** She can't eat shrimp, so she'll never be shown tempura.

```sh
ann=$(enter join ann)
api $ann $study/survey -X PUT --json '{"exclude": ["shrimp"]}'
```

The reply has the first of her 15 pairs. Lunches are drawn at random, so your pairs and figures will
differ from these, and each reply comes on one line.

```json
{"status": "asking", "exclude": ["shrimp"], "answered": 0, "total": 15, "pair": {"number": 1,
  "a": {"options": {"filling": "salmon", "portion": "large"}, "price": 698, "ingredients": ["salmon"]},
  "b": {"options": {"filling": "wagyu", "portion": "small"}, "price": 598, "ingredients": ["beef"]}}}
```

**She answers each pair with its number, and `a` or `b`.** Here she takes the lunch that has her
favorite filling, and otherwise the cheaper one.

```sh
choose() { python3 -c 'import json, sys; pair = json.load(sys.stdin)["pair"]
rank = lambda side: (pair[side]["options"]["filling"] != sys.argv[1], pair[side]["price"])
print(json.dumps({"pair": pair["number"], "choice": min("ab", key=rank)}))' "$1"; }

finish() {
  for n in $(seq 15); do
    api $1 $study/survey/answers --json "$(api $1 $study/survey | choose $2)" > /dev/null
  done
}

finish $ann salmon
api $ann $study/survey
```

```json
{"status": "complete", "exclude": ["shrimp"], "answered": 15, "total": 15,
  "worths": {"filling": {"salmon": 118.35, "wagyu": -118.35}, "portion": {"small": 0.52, "large": -0.52}},
  "points": 50}
```

She has earned her 50 points. Her `worths` say how much more or less each option is worth to her than
the average for its feature. They were learned from her first 12 answers, and the last three only
test how well they predict her.

**Last, nine more members answer, and the admin asks about a range of two lunches.** Totals only count
surveys in whole tens. With Ann, six of these ten love salmon, and four love wagyu.

```sh
for person in bo:salmon cy:salmon di:salmon ed:salmon flo:salmon gus:wagyu hal:wagyu ida:wagyu jo:wagyu; do
  member=$(enter join ${person%:*})
  api $member $study/survey -X PUT --json '{"exclude": ["shrimp"]}' > /dev/null
  finish $member ${person#*:}
done

api $boss $study/shares --json '{"lunches": [
  {"options": {"filling": "salmon", "portion": "large"}, "price": 520},
  {"options": {"filling": "wagyu", "portion": "small"}, "price": 650}]}'
```

```json
{"respondents": 10, "lunches": [
  {"options": {"filling": "salmon", "portion": "large"}, "price": 520, "share": 0.5964},
  {"options": {"filling": "wagyu", "portion": "small"}, "price": 650, "share": 0.4036}],
  "unserved": 0.0000}
```

This is the answer to the study. If these two lunches were all there was, about 60% of the ten
respondents would take the salmon, and 40% the wagyu. Of the lunches that she can eat, each takes the
one whose worths, less its price, come to the most, and she's split equally among any that tie.
`unserved` is the fraction who excluded something in every lunch, which here is nobody. Ten members are
enough to try it, but a real study needs far more, as "How far to trust the shares" explains.

## What's proved, and what's only tested
`stet prove` checks what's called proved here, for every input. `stet test --scripts` runs the tests,
which try only some. Each rule below comes first, and then how it's checked.

**No pair has an impossible lunch or an excluded ingredient.** It's proved for every route that a saved
survey's menu of lunches and its pair fit its study and her exclusions. Each pair is also checked as
it's saved. The proof carries over to the names that people send and read (src/proofs/names.stet): a
lunch that she's shown matches none of the planner's impossible combinations, and none of its options
lists an ingredient that she named. It's also proved that every exclusion that she sends is passed on
to be saved, and that when the server reads a saved list again as it starts, the new list covers every
spelling that the study has for them.

Finding the surveys whose lists need that is only tested. So are saving a study as the planner sent it,
the list of `ingredients` beside a lunch, and finding a pair whenever two lunches are possible. It's
also only tested that a retry isn't sent a pair from before she changed her exclusions.

**She's asked to trade options for money.** A trade is a pair that differs in both options and price.
It's proved that when any other pair would leave under a third of her learning pairs as trades, she's
given a trade that she hasn't answered, if her menu has one. It's only tested that her menu has a trade
whenever her lunches do, and that she ends with a third, with undos and new exclusions on the way.

**Her test answers never feed her scores.** It's proved for every route that tests are only recorded
after her last learning answer, and that her scores, including `would_pay`, never change once she has
answered a test, even if she takes it back. It's proved that giving a learning answer, or taking one
back, sets her scores from the learning answers alone, and that shares are worked out from just each
counted survey's exclusions and learning answers.

It's only tested that the order of the surveys makes no difference to shares. So is the way that results
count tests as right, wrong, tied or skipped, with no comparison or purchase judged twice.

**An answer that she took back counts for nothing.** It's proved that an undo drops her latest answer
and no other, and asks its pair again unless that has an ingredient that she excluded. Her survey is
then the same whatever the answer was, even if she changed her exclusions in between
(src/proofs/slips.stet). It's proved that each new answer can be taken back while it's her latest,
unless it completes her survey. An undo is refused only if she isn't being asked the pair that it
names, or has nothing to take back, and a refusal changes nothing.

Which refusal she gets is only tested. It's also only tested that her final worths and the totals are
those that she'd have had without the slip.

**Sending the same request twice never takes back two answers.** It's proved for every route that each
change to an unfinished survey raises its pair's number or completes it, so the number that an undo
names never comes round again. It's also proved that she has to answer again before she can take back
another.

**A completed survey earns its points exactly once.** It's proved for every route that a survey is
complete just when all of its pairs are answered, that completing it saves the study's points, and that
no other change gives or edits any. So her points wait for nobody else. It's proved that nobody who's
signed in can change a completed survey, and that the server itself, as when it starts, changes nothing
in one but its exclusions. Every save checks that none of those is removed, and that a survey is only
deleted with its account.

It's proved that an answer to the current pair is accepted whichever side she picks, and whether or not
she would buy, so long as it has `would_buy` just if the study asks. It's recorded as she sent it, for
the lunch that she was shown on that side, and moves her on. It's also proved that looking up her awards
finds each of hers once, and nobody else's. The awards and the total that she's shown are only tested,
and it's only tested that learning from an answer never panics.

**Only she can answer or read her survey, and staff see only totals.** It's proved for every route that
only she can change it, though the server adds any missing spellings to her exclusions as it starts.
It's proved that when a member starts, reads or answers a survey, or takes back an answer, her reply or
refusal doesn't depend on anyone else's survey (src/proofs/privacy.stet). That proof trusts those four
routes to pass on the real caller, and says nothing of timing.

It's only tested that no route tells another member what she excluded, chose or said about buying, or
her worths. It's also only tested that staff learn nothing from an unfinished survey except that one was
started, and aren't told whose a counted one is. An analyst may still work that out, as "Limits and
warnings" explains.

**Unless it makes up a ten, a completed survey changes nothing that staff see but `completed`.** This
rule itself is only tested. The tests check that surveys count in whole tens, that results use just
those, and that one that's waiting for its ten shows nowhere else. It's proved that fewer than ten
surveys wait, and that they're the latest to be completed, whatever the clock says.

**Shares count each respondent once, and never for a lunch that she excluded.** It's proved that each
completed survey is one respondent, unless it's waiting for its ten, and that all have the same weight.
The shares, `unserved` and any `no_purchase` are proved to add up to 1, and each share to be for the
options and price that are named beside it. To within 0.0001, it's proved that no lunch gets more than
the fraction who excluded nothing in it, and that `unserved` is the fraction who excluded something in
every lunch.

Her true scores aren't known, so she's split evenly among several likely sets of them. It's proved for
each set that she's only counted for the best lunch that she can eat, or one that ties with it, and that
in a study that asks about buying, she buys it just if its surplus is above zero. It's also proved that
in a crowd of up to 20,000, everyone is in the sample that's used to find what they have in common. It's
only tested that lunches that tie split her equally, and that among 5,000 or more, ten more move no
share, nor `no_purchase`, by over half a point.

**Raising a lunch's price never raises its share, or lowers `no_purchase`, by over 0.0001.** This is
proved for any two replies from the same respondents whose ranges differ only in that price
(src/proofs/prices.stet and rounding.stet).

**Only a planner publishes a study, and it doesn't change.** It's proved for every route that only a
planner or an admin can change the studies, and that a published one can only be closed. Who can give
someone a role is only tested.

### Where all of these proofs stop
- They take for granted which spellings are one ingredient. That's only tested.
- They trust the store and sign-in. Crashes, races and retries with an idempotency key are only tested.
- They cover requests that don't panic or run out of time, and end where a reply is turned into JSON.
- They assume that any surveys that an earlier version saved kept the same rules, apart from which
  spellings match.
- They don't say that any score or share is near the truth. It's only tested, on simulated members,
  that contests get closer, that scores predict choices, and that shares are within five points in
  some of the crowds that NOTES.md's five points cover. The table under "How far to trust the shares"
  was measured.

## Routes
Each role includes those before it: member, analyst, planner and admin. An error has an `error` code
and a `message`.

| Route | Who | What it does |
|-|-|-|
| `POST /join`, `POST /login` | anyone | Takes a `name` and a `password`, and returns her `id` and a `token` |
| `POST /logout`, `DELETE /me` | member | Ends the session, or deletes the account |
| `GET /studies`, `GET /studies/:id` | member | Lists studies (`limit`, and `from` a reply's `next`), or shows one with its `ingredients` |
| `PUT /studies/:id/survey` | member | Starts her survey, or replaces its `exclude` list |
| `GET /studies/:id/survey` | member | Its `status` is `asking` with a `pair`, `too_few_lunches`, or `complete` with her `worths` and `points` |
| `POST /studies/:id/survey/answers` | member | Takes the `pair`'s number and a `choice` of `a` or `b`, with `would_buy` just if the study asks, and returns the survey |
| `POST /studies/:id/survey/undo` | member | Takes the number of the `pair` that she's being asked now, takes back her latest answer, and returns the survey |
| `GET /points` | member | Her total, and each award |
| `GET /studies/:id/results` | analyst | How many surveys are `started`, `completed` and `counted`, and how well the counted ones' tests were predicted |
| `POST /studies/:id/shares` | analyst | Divides the counted respondents among 1 to 20 `lunches` |
| `POST /studies`, `POST /studies/:id/close` | planner | Publishes a study, or closes it to newcomers |
| `PUT /members/:id/role` | admin | Sets the `role` to `member`, `analyst` or `planner` |
| `GET /healthz` | anyone | Says that the server is up |

A retry with an idempotency key gets its first reply again, even if she has moved on, until she changes
her exclusions.

### Totals move ten surveys at a time
Shares, `no_purchase`, `respondents`, both kinds of tests and their hit rates use the earliest
surveys to be completed, in whole tens: of 27, the first 20 are `counted`. Until there are ten,
shares get 409 `no_respondents`. Closing a study releases nothing, so up to nine surveys may never
count. A member still gets her points and worths with her last answer. This keeps an analyst from
reading one member's exclusions by asking before and after her survey.

### Taking back an answer
For a Back button, send `POST /studies/:id/survey/undo` with `{"pair": N}`, where N is the number of
the pair that's on her screen. Her latest answer is dropped, with what she said about buying, and
she's asked its pair again under the next number. **If she has since excluded an ingredient of that
pair, she gets a new one instead,** so always show the pair in the reply.

| Refusal | When |
|-|-|
| 400 | `pair` is missing, or isn't a whole number |
| 404 | She has no survey in that study |
| 409 `complete` | Her survey is complete, so the answer that completes it can't be taken back |
| 409 `wrong_pair` | She isn't being asked pair N, as when the request is sent a second time |
| 409 `nothing_to_undo` | She hasn't answered since she started or last took one back, or her latest answer was saved before there was an undo |

### Asking whether she would buy
Every choice is forced, so a lunch that's proposed alone gets everyone who can eat it, at any price.
With `ask_to_buy`, each answer also has `would_buy`, which says whether she'd buy the lunch that she
chose, at its price. In the same shell as above, these ten would buy anything up to 498:

```sh
study=/studies/$(api $boss /studies --json '{
  "title": "Summer bento", "points": 50, "prices": [398, 498, 598, 698], "ask_to_buy": true,
  "features": [
    {"name": "filling", "options": [
      {"name": "salmon", "ingredients": ["salmon"]},
      {"name": "tofu", "ingredients": ["soy"]},
      {"name": "wagyu", "ingredients": ["beef"]}]}]}' | field id)

reply() { python3 -c 'import json, sys; pair = json.load(sys.stdin)["pair"]
side = min("ab", key=lambda side: pair[side]["price"])
print(json.dumps({"pair": pair["number"], "choice": side, "would_buy": pair[side]["price"] <= 498}))'; }

for name in ann bo cy di ed flo gus hal ida jo; do
  member=$(enter login $name)
  survey=$(api $member $study/survey -X PUT --json '{"exclude": []}')
  for n in $(seq 15); do survey=$(api $member $study/survey/answers --json "$(echo "$survey" | reply)"); done
done

for price in 398 698; do
  api $boss $study/shares --json "{\"lunches\": [{\"options\": {\"filling\": \"salmon\"}, \"price\": $price}]}"
done
```

The two replies show that nearly all of them would buy salmon at 398, and nearly none at 698. Only a
study that asks has these fields:

| Reply | Gains | Which is |
|-|-|-|
| A complete survey | `would_pay` | The most that she'd pay for a lunch of average options. It may be negative. A lunch's *surplus* is this, plus its worths, less its price, and she's predicted to buy it if that's above zero |
| Results | `buy_tests`, `buy_hit_rate` | How well that predicted what she said in her tests. A test is `skipped` if she chose the same lunch, at the same price, in an earlier pair |
| Shares | `no_purchase` | Those who could eat a lunch in the range, but would buy none. The shares, `no_purchase` and `unserved` add up to 1 |

## Limits and warnings
A study has up to 10 features, 20 options for each, 30 ingredients for each of those, 20 prices and
200 impossible combinations. Its options and prices may multiply to a million lunches. A survey has
`learning_pairs` (12, and at most 40) and then `test_pairs` (3, and at most 10).

**For planners**
- Give each food one name. "shrimp" and "prawn", or えび and エビ, are two ingredients, so a member who
  excludes one is still shown the other.
- Give each ingredient a name of its own. "egg" doesn't match "egg, milk", so a member who excludes
  "egg" is still shown an option that lists both in one name.
- List more than one price. With just one, she never trades an option for money, so only the order of
  her worths means anything, and her `would_pay` only says whether she'd buy at that price.

**For whoever writes a client or runs the server**
- A client has to wait for the reply to one list of exclusions before it sends another, or the earlier
  list may be the one that's kept.
- Sign-ups from one address get 429 after a burst of 600.
- Anyone may sign up, and points are by account. So a second account, or leaving and rejoining, earns
  a study's points again.
- Counting in tens can't stop an analyst who fills a ten with her own accounts, or who compares totals
  around a deletion. And if all ten excluded something, or would buy nothing, the totals show that of
  each.

**For analysts**
- Shares in a study that asks about buying rest on what members say, which may overstate sales. Saying
  yes costs her nothing.
- A study can have too many respondents for an estimate to fit in a request's memory. Before the present
  fit (src/crowd.stet), a review got shares for 3.7 million respondents, and status 507 for 4.4 million.
  That hasn't been measured again.

## How it learns
A lunch's value to a member is the sum of its options' worths, less its price. She gets a random menu
of 64 lunches that she may be shown. Each answer updates her worths (src/beliefs.stet), and the next
pair is the closest contest on her menu that she hasn't seen. At least a third of them differ in both
options and price, if her menu allows, so that she trades one for the other. Test pairs are drawn at
random.

What she says about buying informs her worths as well as `would_pay`. Her own scores assume that each
answer has noise of a tenth of the highest price.

For shares, respondents are pooled (src/crowd.stet), and each takes her best lunch among those that
she hasn't excluded. Pooling finds what each option is worth to them on average, how much they differ
about each feature, how noisy their answers are, and how often they tap the wrong one.

## How long it takes
The time for an estimate grows with its respondents, and it may take 30 minutes. A study of four
features took 0.3 s for 5,000, 1.2 s for 20,000 and 22 s for two million, not counting the time to
gather their surveys. For 250,000, the largest study took 44 s. With `ask_to_buy`, those were 1 s,
2.4 s, 34 s and 94 s. A crowd that never wavers takes longer, such as 5 s for 20,000.
Each completed survey keeps about 3 KB in memory, or more with many answers or exclusions.

A start took 5 s when 20,000 saved surveys needed more spellings added to their exclusions.

## How far to trust the shares
**Shares have no guaranteed margin of error,** and haven't been compared with real people. This is
how far off they've been for simulated members. Each figure is the largest error in any share or
`no_purchase`, in points, over 4 to 20 crowds, with about 30 ranges for each, or fewer for near
ties.

Unless a row says otherwise, there are 2,000 members, 12 learning pairs, and prices from 398 to 698.
Tastes are normal, with a standard deviation of 80 for each option. What they'd pay averages 550, with
a deviation of 100, and each answer has noise of 70. In some crowds, 2% of choices are slips.

| Study | Crowd | Without `ask_to_buy` | With it |
|-|-|-|-|
| Spring bento | Deviations of 120 for fillings and 20 for portions, in 300 and 150 crowds | 5.0 | 3.8 |
| | The same, with no noise | 1.3 | 2.2 |
| | The same, with noise of 120 | 11 | 5.8 |
| Features of 6, 3, 3 and 4 options | The usual | 4.3 | 3.8 |
| | They'd pay 250, 400 or 800 | | 3.6 |
| | No noise | 4.8 | 2.4 |
| | Noise of 120 | 4.4 | 2.8 |
| | Deviations of 120, 20, 80 and 80 | 3.6 | 4.3 |
| | The same, on near ties that differ in one feature | 6.8 | 3.0 |
| | Tastes that are 0.4 times as strong | 6.2 | |
| | 600, with noise of 120 and tastes nearly four times as strong | 6.8 | |
| | 20,000 | 1.1 | 1.0 |
| | 400 | 10 | 7.9 |
| | 100 | 11 | |
| | 10 | 47 | |
| The same, with 4 learning pairs | The usual | 6.6 | 5.2 |
| | Deviations of 120, 20, 80 and 80, on near ties | 19 | |
| The same, with 1 learning pair | The usual | 15 | 13 |
| 4 fillings | 400, with noise of 50 or 120 | 6.1 | |
| The same, with 4 learning pairs | 400 | 8.9 | |
| 20 fillings | The usual | 4.5 | 4.0 |
| Features of 20, 10, 10, 5 and 5 options | The usual | 7.2 | 5.1 |
| Four features of 20 options | The usual | 7.9 | 6.5 |

Where 2,000 members always took the cheaper lunch, it got over 99% beside a dear one whose options
they all preferred. That was with 20 fillings or the four features, and with or without `ask_to_buy`.

**Don't trust shares in these cases.**
- **Very few learning pairs, very many options, or few respondents,** as the table shows.
- **A near tie on a feature that they nearly all agree about.** Answers can't tell a small difference
  in taste from none, so shares assume some, and come out too even. Where they agree exactly, a
  lunch that everyone narrowly prefers may get only half.
- **A price in a gap that's too wide for their tastes.** If hardly anyone chose a dearer lunch, their
  answers don't say how much less than the gap an option is worth. With just 398 and 698, mild tastes
  and no `ask_to_buy`, a lunch at a price in between was up to 37 points off. List closer prices.
- **Surveys from before members were asked to trade options for money.** In a large or short study,
  none of their pairs may differ in price, and shares then only guess at how much price matters.
- **A crowd of distinct camps,** such as a few who love tofu while the rest dislike it. The model
  takes them for one crowd with a bell curve of tastes.

After 12 learning pairs, one member's own `would_pay` was off by about 60 on average.

What respondents have in common is fitted to all of them, or in a larger crowd to 20,000 who are
picked by a hash of what they said. On the study of four features, ten more respondents moved a
share or `no_purchase` by at most 0.12 points among 5,000 (100 times, in 10 crowds), and 0.03 among
20,000 (20 times). On near ties in crowds that nearly agree, it was 0.3 among 5,000, or 0.46 with 4
learning pairs.
