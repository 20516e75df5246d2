# Call Floor Voice Spill

An office plan that estimates how much of each agent's voice reaches the neighboring headsets.
SPEC.md has the brief.
