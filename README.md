# terrain
Packed voxel chunks for a mining game. SPEC.md describes the package, and NOTES.md lists its rules.
