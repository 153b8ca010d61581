# Notes

## Open questions
- SPEC.md doesn't say whether round *holes* in one connected blob are spots or stripes. They are
  spots here, so that a pattern has the same label whichever substance is read.
- SPEC.md has three labels, so a mixture of spots and stripes gets the label of its larger part.

## Rules that must always hold
1. No amount is ever negative, infinite or NaN. A step that would make one is retried smaller or
   refused, and a refused step changes nothing.
2. With reactions off, spreading neither makes nor loses any of a substance, up to rounding.
3. Steps are stable: spreading alone never makes a new peak or a new dip, on any grid or mesh.
4. Every cell above the threshold is in exactly one blob, and no other cell is in any.
5. Cells above the threshold share a blob exactly when a path of such cells joins them.
6. A run never goes past its budget, and doesn't call a pattern settled while it's still growing.
7. A pattern that anyone would call spots, stripes or uniform gets that label.
