# Notes

## Open questions about the spec
- Should a live pass be saved before the recordings after it are read? For now it isn't, since rule 5 needs all of a run's announcements first. So despite rule 8, a later recording costs the pass if it uses up the memory, and costs one version's frames if it announces another file under that version.

## Rules that must always hold
1. A file that I'm given is exactly the file that was sent. A run that hears my file's announcement never reports another file as its solution.
2. As soon as the valid frames hold enough independent information, I get the file. If some mixtures are wrong, I get it once the count is full and the kept ones, in the order first heard, end with enough right ones, or have an unbroken stretch of right ones that can be cut into two parts, each enough by itself.
3. A duplicate or redundant frame never increases the progress that I'm shown.
4. A frame that I hear before its announcement is kept, and counts once the announcement comes.
5. Frames from different versions of a file are never mixed. If two files are announced under one version, the run keeps none of that version's frames. README.md gives the limit, for mixtures that come without their own announcement.
6. Progress that I've saved is never lost, whether to a crash, a second run at the same time or a damaged recording. It still opens and counts in a later release.
7. Nothing is written outside my collection's folder, even through a link. Nothing that I hear can replace a file of mine.
8. Every whole frame that's read from a live recording is collected, even in a packet or line that's cut short. That holds whether the recording ends, fails or is stopped by one SIGINT, SIGTERM or SIGHUP, and whatever becomes of the recordings after it. Rule 5 comes first, and README.md gives the limits.
9. Whatever `encode` writes in a format, reading it in that format gives back exactly those frames, whatever the file holds.
10. A frame counts the same in every format, so hearing it again in another never raises my progress.
11. In a given format, damage inside one packet or line never costs me a frame in another.
12. A run with `--only` never writes out a file that has another name. It passes over a file that's known to have one, and leaves what the folder has of it as it is. Rules 2, 4 and 8 don't cover the frames that it passes over.

## Other rules
- The frame format in README.md stays as it is, with its 8-byte version.
- A recording is raw bytes, KISS or hex, whatever it's named. In each, frames may be damaged, cut short or surrounded by noise.
- Without `--format`, each recording is read in the one format whose valid frames add up to the most bytes, with ties going to raw and then to KISS. So one with no valid frames is counted as raw, and so is undamaged KISS that needed no escapes.
- A KISS packet's first byte is searched with the rest, and a modem command's frames count like any others.
- Nothing is signed. Anyone can announce a file of their own, and it's collected as one more version. Forged mixtures can hold up a real file, though they can't change it.
- `collect` takes as many blocks as the format allows, whatever that costs. A file of 65,535 tiny blocks holds up the rest of its run, even if it's forged.
- A wrong mixture with a right checksum is a fault to get past. It counts as progress until the file fails its digest, and the file is then solved from other mixtures.
- `collect` with no recordings looks for rule 2's stretch in a file that's held up by wrong frames, since an earlier release may have left it stuck. That takes about as long as solving the file, and it saves only if it finds one.
- A change to a file's name, contents or block size makes a new version. Each version is collected by itself, and none replaces another.
- No count is shown for a version until it's announced, since nobody can yet tell which of its frames are redundant.
- A mixture that isn't the announced block size is ignored. So is an announcement that doesn't hash to its version, or whose name is `.` or `..` or has a slash, a backslash or a control character.
- An announcement's seed is written as 0, and ignored when it's read.
- A frame that's split between two recordings, packets or lines is lost. One that lies wholly inside another valid frame is taken for that frame's data, and one that starts inside two others is skipped. Two frames that only overlap are both heard, except in an undamaged stream, which is an announcement and then nothing but valid frames, end to end. For rule 9, that gives just those frames.
- An ordinary file that fails partway gives no frames, even after a live recording.
- A live recording that fails up to 200 ms before a signal counts as stopped, and not as failed, since a line that hangs up may do both.
- A recording with no valid frames isn't an error, and exits with 1.
- A recording is read through any link, even one that leads out of the collection's folder.
- A recording is live if it's `-`, or leads to a pipe or a device when the run comes to it. So `/dev/stdin` is an ordinary file after `< file`.
- After a signal, a second `-` isn't another live recording that's left unread. It just gives no frames.
- Once a run has come to a live recording, one signal doesn't end it, even after that recording has ended. A second Ctrl-C does. Such a run exits with 2 if the reader of its report has gone. Any other run is ended by a signal or a closed pipe as usual. Under `nohup`, SIGHUP is ignored.
- Each version is saved by itself. A run that's interrupted can be run again, and trouble with one version doesn't hold up the others.
- The 10 seconds that a run waits before it says so are counted for each version, so it may say so once for each.
- A run that's refused for two files with one version leaves no trace of them, so later runs don't mention it. It doesn't make the folder, unless another version needs it or a recording is live.
- Damaged progress is never overwritten. It's reported with exit code 2, except that `--only` passes it over if the recordings give it another name.
- `--only` keeps the frames of a version that isn't announced yet, without reporting on them. That can leave a `VERSION.progress` for what turns out to be another file.
- With `--only`, a version with no known name may have progress that can't be read, or frames that can't be saved. That goes to standard error, and makes the exit code 2 only if no version with the wanted name was found.
- With `--only`, two files that share a version are refused as usual if either has the wanted name, and are passed over if neither has.
- With no recordings, a folder that's missing is an error, with exit code 2, even with `--only`.
- A solved file that's been removed is written again by the next run that reports it as solved. One that's been edited is left alone, and reported with exit code 2.
- `encode` refuses to write over the file that it's encoding, but replaces any other that `--out` names.
- What `collect` says about each version goes to standard output. The counts for each recording, and `encode`'s summary, go to standard error.
