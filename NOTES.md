# Notes

## Open questions
- **Who counts as a loyalty member?** The spec names no loyalty system, so anyone may sign up, and
  points are kept here. One person with two accounts can earn a study's points on each. Tie accounts
  to loyalty cards before the points can be spent.
- **Should a member who can eat none of the lunches earn the points?** If her exclusions leave fewer
  than two lunches, there's no pair to show. Her survey waits, incomplete, and earns nothing.
- **Would they buy a lunch at all?** A member always picks one of two, so shares say how respondents
  would divide among a range, and not how many would go elsewhere.

## Rules that must always hold
1. I'm never shown a lunch that can't be made.
2. I'm never shown a lunch with an ingredient that I excluded.
3. My answers to the test comparisons never feed the scores that they test.
4. Completing a survey earns me its points exactly once, whatever I chose.
5. Nobody else can answer for me, or read my survey. Staff see only totals.
6. A share estimate counts each respondent once, and never for a lunch that she excluded.
7. Only a planner can publish a study, and it doesn't change under the people who are answering it.
