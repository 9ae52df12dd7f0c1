# drives

A multi-drive file system that keeps related files and their whole path together, so that every
surviving drive is still useful when the others fail. SPEC.md is the brief.
