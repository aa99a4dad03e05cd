# Lunch Box Tradeoff Survey

An HTTP service that shows each loyalty member pairs of imaginary lunches, and learns from her
choices what each filling, portion and extra is worth to her, in money. The last few pairs test its
predictions, and analysts can estimate how respondents would divide among a proposed range.

## Running it

    stet build
    ADMIN_NAME=boss ADMIN_PASSWORD='a long password' tmp/main

It listens on `HOST` and `PORT` (127.0.0.1:8080), and keeps its data in the folder `DATA` (data/).
In another shell, publish a study, answer it as a member, and ask about a range:

```sh
field() { python3 -c 'import json, sys; print(json.load(sys.stdin)[sys.argv[1]])' "$1"; }
api() { token=$1 path=$2; shift 2; curl -s "127.0.0.1:8080$path" -H "Authorization: Bearer $token" "$@"; echo; }

boss=$(curl -s 127.0.0.1:8080/login --json '{"name": "boss", "password": "a long password"}' | field token)
ann=$(curl -s 127.0.0.1:8080/join --json '{"name": "ann", "password": "another long one"}' | field token)

study=/studies/$(api $boss /studies --json '{
  "title": "Spring bento", "points": 50, "prices": [398, 498, 598, 698],
  "features": [
    {"name": "filling", "options": [
      {"name": "salmon", "ingredients": ["salmon"]},
      {"name": "tempura", "ingredients": ["shrimp", "wheat"]},
      {"name": "wagyu", "ingredients": ["beef"]}]},
    {"name": "portion", "options": [
      {"name": "small", "ingredients": []},
      {"name": "large", "ingredients": []}]}],
  "impossible": [
    {"options": {"filling": "tempura", "portion": "small"}},
    {"options": {"filling": "wagyu"}, "price_below": 598}]}' | field id)

api $ann $study/survey -X PUT --json '{"exclude": ["shrimp"]}'
for n in $(seq 15); do api $ann $study/survey/answers --json "{\"pair\": $n, \"choice\": \"a\"}"; done
api $ann /points

api $boss $study/results
api $boss $study/shares --json '{"lunches": [
  {"options": {"filling": "salmon", "portion": "large"}, "price": 520},
  {"options": {"filling": "wagyu", "portion": "small"}, "price": 650}]}'
```

## Routes
Each role includes those before it: member, analyst, planner and admin. An error has an `error` code
and a `message`.

| Route | Who | What it does |
|-|-|-|
| `POST /join`, `POST /login` | anyone | Takes a `name` and a `password`, and returns her `id` and a `token` |
| `POST /logout`, `DELETE /me` | member | Ends the session, or deletes the account |
| `GET /studies`, `GET /studies/:id` | member | Lists studies (`limit`, and `from` a reply's `next`), or shows one with its `ingredients` |
| `PUT /studies/:id/survey` | member | Starts her survey, or replaces its `exclude` list |
| `GET /studies/:id/survey` | member | Its `status` is `asking` with a `pair`, `too_few_lunches`, or `complete` with her `worths` and `points` |
| `POST /studies/:id/survey/answers` | member | Takes the `pair`'s number and a `choice` of `a` or `b`, and returns the survey |
| `GET /points` | member | Her total, and each award |
| `GET /studies/:id/results` | analyst | How many started and completed it, and how well their tests were predicted |
| `POST /studies/:id/shares` | analyst | Divides the respondents among 1 to 20 `lunches` |
| `POST /studies`, `POST /studies/:id/close` | planner | Publishes a study, or closes it to newcomers |
| `PUT /members/:id/role` | admin | Sets the `role` to `member`, `analyst` or `planner` |
| `GET /healthz` | anyone | Says that the server is up |

A study has up to 10 features, 20 options for each, 30 ingredients for each of those, 20 prices and
200 impossible combinations. Its options and prices may multiply to a million lunches. A survey has
`learning_pairs` (12, and at most 40) and then `test_pairs` (3, and at most 10).

## How it learns
A lunch's value to a member is the sum of its options' worths, less its price. She gets a random menu
of 64 lunches that she may be shown. Each answer updates her worths (src/scores.stet), and the next
pair is the closest contest on her menu that she hasn't seen. Test pairs are drawn at random.

For shares, respondents are pooled (src/crowd.stet), and each takes her best lunch among those that
she hasn't excluded. The model assumes that a choice has noise of a tenth of the highest price.

**Shares have no guaranteed margin of error,** and haven't been compared with real people. This is
how far off they've been for simulated members, with prices from 398 to 698, so an assumed noise of 70.

| Study | Members | Real noise | Largest error in a share | Source |
|-|-|-|-|-|
| Only the filling varies, 12 learning pairs | 400 | 50, 70 or 120 | Under 5 points | Tested, on one range |
| The same, with 4 learning pairs | 400 | 70 | Under 5 points | Tested, on one range |
| The same, with 4 learning pairs | 400 | 50 | 8 points | Measured. Only the ranking is tested |
| Four features of 6, 3, 3 and 4 options, 12 learning pairs | 2,000 | 70 | Under 5 points | Tested on one range, and measured on 30 |
| The same | 400 | 70 | 7 points | Measured on one range, with 12 crowds |
| The same | 2,000 | 120 | 7 points | Measured on 30 ranges |
| The same, with tastes nearly four times as strong | 600 | 120 | 16 points, and 3 ranges had the wrong leader | Measured on 30 ranges |

## What's proved, and what's only tested
| Rule | How it's checked |
|-|-|
| No pair has an impossible lunch or an excluded ingredient | Proved: a menu is drawn with neither, and every pair comes from the survey's menu. That the route passes on the right menu isn't proved, so each pair is also checked as it's saved. Reading and showing names is only tested |
| Tests never feed the scores | Proved for every route: tests are only recorded after her last learning answer, and her scores never change after that. Also proved: each learning answer sets her scores from the learning answers alone. That share estimates leave out the tests is by construction, and isn't proved |
| A completed survey earns its points exactly once | Proved for every route: completing it saves the study's points, no other change gives or edits any, and a completed survey never changes. Also proved: either choice moves her on, and the last completes it. That a survey is only deleted with its account is checked on every save. Crashes, races and the total shown are tested |
| Only she can answer or read her survey | Proved for every route: only she can change it. Who can read it is only tested |
| Shares count each respondent once, and never for a lunch that she excluded | Proved for one respondent with any scores. Adding the respondents up is only tested |
| Only a planner publishes a study, and it doesn't change | Proved for every route: it can only be closed. The role is checked on every save |

The proofs trust the store and sign-in. The statistics are only tested, on simulated members: that
contests get closer, that scores predict choices, and that shares are near the truth. So is finding
a pair whenever two lunches are possible.
