# Notes

## Open questions
- **Who counts as a loyalty member?** The spec names no loyalty system, so anyone may sign up, and
  points are kept here. One person with two accounts can earn a study's points on each. Tie accounts
  to loyalty cards before the points can be spent.
- **Should a member who can eat none of the lunches earn the points?** If her exclusions leave fewer
  than two lunches, there's no pair to show. Her survey waits, incomplete, and earns nothing.
- **Should exclusions carry over between studies?** Here they don't. Each study names its own
  ingredients, so a saved "shrimp" could silently miss a "prawn". She has to send a list, even an
  empty one, for each survey, and a name that the study doesn't have is refused.
- **Would they buy a lunch at all?** A member always picks one of two, so shares say how respondents
  would divide among a range, and not how many would go elsewhere.
- **Should totals wait for a minimum number of respondents?** Here they don't. An analyst who asks
  before and after one survey is completed can work out much of what it said, including exclusions.
  The service never says whose it was, but she may know who just took it. That works among 200
  respondents too, so a minimum alone wouldn't stop it. Totals would have to move in batches.
- **Should one food have only one name?** Only spellings are matched, so "shrimp" and "prawn", or えび
  and エビ, are two ingredients, and she has to exclude both. A list of allergens that planners must
  pick from would close that.
- **How steady do shares have to be?** One more respondent can move a share by 2 points (README.md).
  Fitting the prior to more than 1,000 should steady them, and each estimate would take longer.
- **Should a study with one price give worths?** Here it does, though she never traded anything for
  money. Their order comes from her answers, but their size only from the model's assumed noise.
- **Should a repeated test count again?** With very few lunches, a test can repeat an earlier test.
  Here each answer counts, so two comparisons may be reported as six.
- **Should a study be refused if almost none of its lunches can be made?** With 20 in a million,
  each request to start it can take over a second of CPU, even after it closes. Many at once get
  503, and a member may keep sending them. Other studies' surveys weren't slowed when that was
  tried.

## Rules that must always hold
1. I'm never shown a lunch that can't be made.
2. I'm never shown a lunch with an ingredient that I excluded.
3. My answers to the test comparisons never feed the scores that they test.
4. Completing a survey earns me its points exactly once, whatever I chose.
5. Nobody else can answer for me, or read my survey. Staff see only totals.
6. A share estimate counts each respondent once, and never for a lunch that she excluded.
7. Only a planner can publish a study, and it doesn't change under the people who are answering it.

## Other rules
- Prices are whole numbers from 1 to 1,000,000, in the smallest unit, such as yen. A study gives 0 to
  1,000,000 points. Names have up to 80 characters, and she may send 6,000 to exclude.
- An impossible combination rules out every lunch that has all of its options. With `price_below`,
  it only rules out those that cost less than that.
- A study is refused unless two lunches can be made, or if it repeats a name or a price.
- Ingredients match whatever their case, spacing, width (ｴﾋﾞ is エビ) and invisible characters.
  Features and options match exactly.
- Changing exclusions keeps her answers, and replaces the pair with one that has a new number. She
  can't change them once the survey is complete.
- An answer to any pair but the current one gets 409 and changes nothing. Answers can't be undone.
- A test pair isn't marked, though any member can see how many of each kind a study has.
- She only sees her worths at the end. Each is relative to the average option of its feature, and
  options that she excluded are left out.
- If her menu runs out of new pairs, they repeat, so that she can still complete the survey. A pair
  differs only in price when no other is possible.
- A test that repeats a learning pair, or differs only in price, is counted as `skipped`. In the hit
  rate, a tie is half right.
- A survey that was started before its study closed can still be completed, and earns its points.
- Results and shares only use completed surveys. With none, shares get 409. With very few, they say
  a lot about those few, though never who they are.
- The same answers and exclusions give the same shares, whichever members gave them.
- A proposed lunch has to be one that can be made, at a price within the study's range. Respondents
  who excluded something in every lunch are `unserved`, and ties are split. The shares add up to 1.
- Deleting an account deletes its surveys and points, so they leave the results too.
- Staff can take surveys like any member.
- The only admin can delete her own account. To get another, restart with a new `ADMIN_NAME`.
