# Notes

## Open questions
1. **What does an alert look like?** The spec gives no sample. We read `Name: value` lines from the
   text or the header. Check that against a real controller's email.
2. **Do several controllers share one run?** We assume not. Each sender has its own chart, since
   mixing lines would both invent runs and hide real ones.
3. **Is sigma that of the means?** We assume so, because the spec calls it the chart's. It isn't
   divided by the square root of the subgroup's size.
4. **May a point be in signals of different rules?** The spec's first line could forbid it, but its
   last paragraph only forbids two signals of the same rule. We follow the last paragraph, so a
   point beyond three sigma can also be one of rule 2's two points.
5. **Is an alert that was saved twice one point?** It's two, as every readable message is a point.

## Rules that must always hold
1. Every signal is real: the subgroups that it names do break its rule.
2. No signal is missed: whenever subgroups break a rule, I'm told, unless one of them has already
   been counted in a signal of that rule.
3. No point is counted in two signals of the same rule.
4. A mean that's exactly on a zone boundary counts in the inner zone.
5. Signals name points in the order of the messages in the file.
6. Every message is either used as a point or reported as unreadable.
