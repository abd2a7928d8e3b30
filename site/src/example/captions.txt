Figure 1. The study sites. (a) Night-time brightness. (b, c) A pair of meadows.
Figure 2. Visits to flowers in lit and unlit meadows.
Figure 3. Pollen carried by each moth.
Figure 4. Seed set in eleven species.
Figure 5. White lamps compared with amber.
Figure 6. Recovery after the lamps were removed.
Table 1. The meadows, by mountain range.
Table 2. Seed set under each kind of lamp.
Figure S1. Visits by altitude.
Figure S2. Visits by phase of the moon.
