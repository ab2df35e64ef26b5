# Notes

## Open questions about the spec
- **Is there a frame format to match?** SPEC.md gives none, so this program has its own, which README.md lays out. It has room for 65,535 blocks of 65,535 bytes in a file, and for 2^32 seeds.
- **Are 8 bytes enough to tell versions apart?** Two files won't share a version by chance, and nobody can match a file that someone else chose. But a sender who chooses both can find a pair in minutes: files that hold `6b1941be9b5aa96d` and `7a55ae1bdf527e34` are one version when they're sent with `--name log.txt --block-size 8`. Once one is solved, the other is reported as solved too, with the first one's contents, which breaks rules 1 and 5. We trust the sender not to do that. The alternative is a version of 16 bytes or more, which changes every frame and the saved progress.
- **Does a receiver get frames already cut apart?** We assume not. A recording is the demodulated bytes, in which frames may be damaged, cut short or surrounded by noise.
- **Can someone forge frames?** SPEC.md has no keys, so nothing is signed. Anyone can announce a file of their own, and it's collected as one more version. Forged mixtures can also hold up a real file, though they can't change it.
- **Should `collect` refuse a file that has very many blocks?** It takes any that the format allows. So a forged file of 65,535 tiny blocks costs as much as a real one, and holds up the rest of its run: a 384 KB recording of one takes 45 seconds and leaves 111 MB of progress. A limit would stop that, but would refuse real files of that many blocks too.
- **Is a frame valid if its checksum is right but its mixture is wrong?** We treat it as a fault to get past. It counts as progress until the file fails its digest, and then spare frames are used to find it, which takes a dozen or so. If several frames have errors that cancel, as when the same bit is flipped in each, they vouch for each other. It can then take a whole file's worth of new, right frames after the last wrong one, so a fault that keeps coming back can keep a file unsolved. A search for the wrong ones could need fewer frames, but its time grows steeply with their number. Collecting just the good recordings into a new folder also works.