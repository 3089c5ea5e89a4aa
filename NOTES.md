# Notes

## Open questions about the spec
- **Do samples taken after a failed blank count?** The spec only drops those before it. Here they
  count until a later blank fails too, and the sampler isn't stopped.
- **Does a blank that has no verdict yet shield the samples before it?** Here it doesn't. A failure
  reaches back to the previous *clean* blank on that sampler, across reloads, or to its first sample
  if there's none. Samples count again if a blank in between later proves clean.
- **Does a sample count before its blank is read?** Here it does, as "stop counting" suggests.
  Coverage shows how many are also verified by a clean blank.
- **"Repeats after clogs and blanks"** is read as a list: the service orders samples, repeats after
  clogs, and blanks. A failed blank just reopens gaps, which are filled like any others.

## Rules that must always hold
1. No cartridge is used twice.
2. An order that the sampler hasn't confirmed keeps its cartridge, however long that takes.
3. A sampler always keeps a cartridge for its closing blank.
4. Samples between a failed blank and the previous clean one don't count toward the study. Every
   other full sample does, and only once.
5. A filter is spent on a sample only where the study still has a gap.
6. Nothing that the service has acknowledged is lost, and a check-in that's sent twice spends no
   more than one cartridge.
7. Only scientists change a study or judge a blank, and a sampler speaks only for itself.
