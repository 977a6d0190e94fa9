# Notes

## Open questions
- SPEC.md doesn't say how mail comes and goes. Letters come as JSON Lines files in an inbox folder, and replies leave as files in an outbox folder, for the office's mail system to send.
- May a letter with added sentences get the form reply too? Here it gets one only after its reader says that the form reply will do.

## Rules that must always hold
1. Every letter can be rebuilt exactly from its template and its differences.
2. A letter with added sentences is never closed by a form reply alone.
3. One sender counts once in a campaign, and gets one form reply from it, even after a crash.
4. No reply goes out until staff approve it, and replies never go out faster than the pace.
5. No reader is handed more letters than a desk holds, and no letter waits while a desk has room.
6. No letter is lost, even after a crash.
