# Notes

## Open questions
- **When should the worker give up?** The spec sets no limit on top-ups, so a machine that spoils
  everything would be fed forever. For now each section of a job says how much paper is in stock,
  and the run ends short once that paper can't make another booklet.
- **Will a customer take a few copies under or over?** The trade often allows it, but the spec
  doesn't say so. For now the order is exact, even if the last booklet costs another setup.

## Rules that must always hold
1. There are never more finished booklets than good copies of the scarcest section.
2. One shortage is never ordered twice: a top-up takes account of every sheet in progress.
3. Every sheet ends up counted as bound, spoiled or left over.
4. If waste stays within the allowances, the starting quantities are enough.
5. Nobody pays for another setup while the run is still on the press, or while the sheets in
   progress could still make the count.
6. The customer gets exactly the booklets ordered, unless the paper runs out.
