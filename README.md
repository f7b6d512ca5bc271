# autopsy
Explains what a drone controller was doing before it reset, from an image of its partly overwritten RAM. KERNEL.md describes the kernel that it knows.

    autopsy IMAGE --overwritten START..END [--base ADDRESS]
