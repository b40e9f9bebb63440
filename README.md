# Stump Location Verdict

A UDP server that tells a forest auditor whether a stump lies in a permitted cutting area.
