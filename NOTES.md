# Notes

## Open questions
- **May a pair with unknown parents be recommended?** Two bought birds could be brother and sister. So such pairs are ranked in a list of their own, marked unknown, and aren't called recommended. A recommendation needs all four parents on record.
- **What is the relatedness limit?** The spec gives no number. It starts at 12.5% (first cousins), and the keeper can change it. A pair exactly at the limit is allowed.
- **When does a rest start?** Parents go on feeding long after banding, so it starts on the day that the keeper closes the nest.
- **Where do a species' timings come from?** The keeper enters them. None are built in, since a wrong guess could cost him a band.

## Rules that must always hold
1. I'm told to band a living chick on every day that its band may fit.
2. Every egg is accounted for as incubating, failed or hatched.
3. Every band identifies one bird.
4. A pair above my relatedness limit is never recommended.
5. A bird that's still nesting or resting is never recommended.
6. Unknown ancestry is always shown as unknown, and never as unrelated.
7. Nothing that I've recorded is lost, even if the power fails or two commands run at once.
