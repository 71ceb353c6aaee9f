# Synthesizer Panel Drafter

A full-screen terminal program for laying out a synthesizer module's panel. SPEC.md describes it.
