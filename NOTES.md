# Notes

## Open questions
SPEC.md is a brief, so these were decided here. The owner may want them otherwise.

1. **What do real stations serve?** SPEC.md names no formats. The frame, the message and the index
   are this project's own, modeled on CCSDS telemetry, and README.md defines them.
2. **How are cycles and restarts told apart?** A frame carries only its counter, so they are told
   apart by when it was heard. That assumes a steady frame rate, station clocks that agree within a
   tolerance, and a restart that is silent for more than twice that tolerance.
3. **How is a conflict seen, if second copies are fetched only for damage?** An index lists each
   frame's checksum. Where the two differ, one copy is damaged or they conflict, so both are fetched.
4. **Which side of a conflict wins?** Neither. Both are reported, and the frame is requested again.
5. **Should one station be enough when the other is down?** It isn't. The run fails, since it would
   miss conflicts, and would ask the satellite for frames that are already on the ground.

## Rules that must always hold
1. Frames with the same counter from different cycles are never merged.
2. No message is assembled across a missing frame.
3. Each recovered frame is used once.
4. Two valid copies that differ are reported as a conflict.
5. A frame that fails its checksum is never used.
6. A second copy is fetched only where the first is missing or damaged, or the indexes disagree.
7. The next pass is asked for every frame that I lack, and for none that I have.
