# Notes

## Open questions about the spec
- **Is there a frame format to match?** SPEC.md gives none, so this program has its own, which README.md lays out. It has room for 65,535 blocks of 65,535 bytes in a file, and for 2^32 seeds.
- **Does a receiver get frames already cut apart?** We assume not. A recording is the demodulated bytes, in which frames may be damaged, cut short or surrounded by noise.
- **Can someone forge frames?** SPEC.md has no keys, so nothing is signed. Anyone can announce a file of their own, and it's collected as one more version.

## Rules that must always hold
1. A file that I'm given is exactly the file that was sent.
2. As soon as the valid frames hold enough independent information, I get the file.
3. A duplicate or redundant frame never increases the progress that I'm shown.
4. A frame that I hear before its announcement is kept, and counts once the announcement comes.
5. Frames from different versions of a file are never mixed.
6. What I've collected is never lost, whether to a crash, a second run at the same time or a damaged recording.
7. Nothing that I hear can write outside my collection's folder, or replace a file of mine.
