# Notes

## Open questions
- **May other kinds run while waste is stuck behind a blockage?** SPEC.md wants blockages worked
  around, and also one kind in the pipe at a time. We let the second win, since stuck waste can come
  loose. The other branches go on with the stuck kind alone, until the blockage is cleared and
  flushed. If no waste was under way when the blockage was found, they go on with every kind.
- **May a full inlet be emptied in quiet hours?** We assume not, however full it is.

## Rules that must always hold
1. **Kinds stay apart.** No inlet is opened while another kind of waste may still be in the pipe.
2. **Waste goes to its own container.** The fan runs only while the diverter is confirmed at the
   container for what's in the pipe, and that container is docked and has room.
3. **At most one inlet is open.** One is opened only while all the others are confirmed closed.
4. **No inlet opens before airflow is proved** through its own branch.
5. **Nothing beyond a suspected blockage is emptied** until that branch is cleared.
6. **Nobody is woken.** The fan is off and the valves are shut in quiet hours.
7. **No inlet is forgotten.** One that's due and can be reached gets its turn.
