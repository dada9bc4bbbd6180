# Notes

## Open questions
- **What does the real model's dialogue look like?** The spec doesn't say, so the study file describes it: the prompts, the lines to type, and where the figures are. The model has to work a line at a time, and be able to change one phase's green by itself.
- **Do confirmations come out of the trial budget?** Here they do, so the model never runs more often than the budget says.
- **Should refusals be remembered from one run to the next?** Here they aren't, since the model's data may have been edited in between.
- **May a confirmation differ a little from its trial?** Here it may not. A model that draws random numbers needs a fixed seed.

## Rules that must always hold
1. In every plan that's tried or recommended, the greens and the safety gaps add up exactly to the cycle, and no green is below its minimum.
2. No recommended plan is beaten by another plan that was tested.
3. A plan is only recommended if a fresh session of the model gave the same figures for it.
4. The model never runs more trials than my budget.
5. The search never tries a plan twice, so it never goes back to one that the model refused.
6. The figures beside a plan are the model's figures for that plan, although only the greens that change are retyped.
7. No copy of the model is left running afterward.
