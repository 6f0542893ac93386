# Notes

## Open questions about the spec
- **What identifies a sample?** The spec gives it no key. Here it has a label, which needn't be
  unique, since one core gives samples at several depths. Two samples with the same label and the
  same four measurements are one sample, so it's safe to repeat an import.
- **What about more samples with identical measurements than a bucket holds?** No line can divide
  them, so their bucket grows past its capacity. Refusing them would lose real data.
- **Which units?** Acidity is pH, clay is a percentage, phosphorus is in mg/dm³ and depth is in cm.

## Rules that must always hold
1. A search gives me every sample in my ranges, once, and no other.
2. A change that was confirmed is never lost, and one that was cut short by a kill, a power cut or
   a failing disk happened completely or not at all.
3. The cells that share a bucket form one rectangular block. A merge that would break this is
   refused.
4. Splitting and merging buckets never loses, repeats or alters a sample.
5. Every dividing line is at a value that a stored sample had when the line was drawn.
6. A search reads only the buckets whose blocks touch my ranges, and tells me which it read.
7. A damaged file is reported, and never gives me a wrong answer.
