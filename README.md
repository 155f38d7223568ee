# Cut and Fill Planner

Plans building pads on surveyed ground, in the terminal. SPEC.md describes it.

    stet build    # writes tmp/main
