# Notes

## Open questions
SPEC.md is a short brief, so these were decided without the observatory.

- **What do the real scripts look like?** There was no sample. README.md defines a small language with six settings. Any other command is refused, since it might be state that a block would lose.
- **Where is a cut permitted?** Between any two science exposures outside an inseparable sequence, even two of the same `expose` line.
- **Which calibrations are required?** The ones that an exposure inherited from its own script: of each kind, the latest matching set before it, or else the first after it. None is invented.
- **How long does the telescope take to slew or read out?** The defaults are guesses, and the observatory should supply its own.

## Rules that must always hold
1. Every science exposure is in exactly one block, which is either written or reported as withheld.
2. Every science exposure is taken with exactly its original settings, whatever ran before its block.
3. A sequence marked inseparable is never cut.
4. Every block has the calibrations that its exposures used to inherit, with their original settings.
5. No written block runs over the time limit. A block is withheld only if it's too long and can't be cut.
6. Every timing relationship that's lost is reported.
7. The output folder holds all of one run's blocks, and none from another run.
