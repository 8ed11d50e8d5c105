# hierarchy
Arranges named sets of any items into a tree by containment. SPEC.md describes it.
