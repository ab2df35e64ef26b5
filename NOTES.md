# Notes

## Rules that must always hold
1. A file that I'm given is exactly the file that was sent. A run that hears my file's announcement never reports another file as its solution.
2. As soon as the valid frames hold enough independent information, I get the file. If some mixtures are wrong, I get it once the count is full and the kept ones, in the order first heard, end with enough right ones, or have an unbroken stretch of right ones that can be cut into two parts, each enough by itself.
3. A frame counts the same in every format. A duplicate or redundant one never increases the progress that I'm shown, even if it comes in another format.
4. A frame that I hear before its announcement is kept, and counts once the announcement comes.
5. Frames from different versions of a file are never mixed. If two files are announced under one version, the run keeps none of that version's frames. README.md gives the limit, for mixtures that come without their own announcement.
6. Progress that I've saved is never lost, whether to a crash, a second run at the same time or a damaged recording. It still opens and counts in a later release.
7. Nothing is written outside my collection's folder, even through a link. Nothing that I hear can replace a file of mine.
8. Every whole frame that's read from a live recording is collected, even in a packet or line that's cut short. That holds whether the recording ends, fails or is stopped by one SIGINT, SIGTERM or SIGHUP, and whatever becomes of the recordings after it. But rule 5 comes first, so a run reads all its recordings before it saves. README.md gives the limits that follow.
9. Whatever `encode` writes in a format, reading it in that format gives back exactly those frames, whatever the file holds.
10. In a given format, damage inside one packet or line never costs me a frame in another.
11. A run with `--only` never writes out a file that has another name. It passes over a file that's known to have one, and leaves what the folder has of it as it is. Rules 2, 4 and 8 don't cover the frames that it passes over.

## Other rules

Frames:
- Nothing is signed, so anyone can announce a file, and it's collected as one more version. That's so whatever it costs: a forged file of 65,535 tiny blocks holds up the rest of its run.
- A mixture that isn't the announced block size is ignored. So is an announcement's seed, and an announcement that doesn't hash to its version, or whose name is `.` or `..` or has a slash, a backslash or a control character.
- A frame that's split between two recordings is lost. One that lies wholly inside another valid frame is taken for that frame's data, and one that starts inside two others is skipped.
- A wrong mixture with a right checksum counts as progress until the file fails its digest. If an earlier release left a file held up by such mixtures, `collect` with no recordings looks for rule 2's stretch. That takes about as long as solving the file, and it saves only if it finds one.

Recordings:
- A recording is read through any link, and what that leads to when the run comes to it decides whether it's live. So `/dev/stdin` is an ordinary file after `< file`.
- An ordinary file that fails partway gives no frames, even after a live recording. A live recording that fails up to 200 ms before a signal counts as stopped, since a line that hangs up may do both.
- Once a run has come to a live recording, one signal doesn't end it even after that recording has ended, though a second Ctrl-C does. Such a run exits with 2 if the reader of its report has gone. Any other run is ended by a signal or a closed pipe as usual. Under `nohup`, SIGHUP is ignored.
- After a signal, a second `-` isn't another live recording that's left unread. It just gives no frames.

The folder:
- Each version is saved by itself, and has its own 10 seconds before a run says that it's waiting. Trouble with one doesn't hold up the others, and a run that's interrupted can be run again.
- A run that's refused for two files with one version leaves no trace of them, so later runs don't mention it. It doesn't make the folder, unless another version needs it or a recording is live.
- Damaged progress is never overwritten, and nor is a solved file that's been edited. Either is reported with exit code 2. A solved file that's been removed is written again by the next run that reports it as solved.
- With `--only`, damaged progress is passed over if the recordings give it another name. If a version has no known name, trouble with reading or saving it goes to standard error, and makes the exit code 2 only if no version with the wanted name was found.

Output:
- What `collect` says about each version goes to standard output, and has no count until the version is announced. The counts for each recording, and `encode`'s summary, go to standard error.
- A run whose recordings have no valid frames exits with 1. With no recordings, a folder that's missing is an error, even with `--only`.
- `encode` refuses to write over the file that it's encoding, but replaces any other that `--out` names.
