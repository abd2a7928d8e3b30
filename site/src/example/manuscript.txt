Street lighting silences the night shift of mountain pollinators

Abstract
Moths pollinate many mountain plants after dark. We lit 48 meadows on five continents for three summers. Visits to flowers fell by more than half, and daytime insects did not make up the loss.

Introduction
Artificial light now reaches valleys that were dark a generation ago (Fig. 1a). Its pull on moths is well known, but its cost to the plants that they serve is not. We paired lit and unlit meadows along six mountain ranges (Fig. 1b, c; Table 1), and compared white lamps with amber ones (Fig. 5).

Results
Light changed every stage of pollination, from visits to seeds (Figs. 2–4). In Fig. 2, 41 of the 48 meadows lie below the line of no effect. The decline held at every altitude and in each phase of the moon (Supplementary Figs. 1–3).
Bees and hoverflies visited both kinds of meadow equally by day, yet seed set fell by a fifth under white lamps (Figure 4b). Amber lamps halved that loss (Fig. 5a–c). Table 2 gives each species.

Discussion
Figures 2 and 4 together show that the night shift can't be replaced. A change of lamp is a cheap way to protect it.

Acknowledgments
This work was funded by the Boreal Research Council (BRC-204817 and BRC-311902) and the Dark Skies Trust (DST/22/0457). Fieldwork in Kenya was supported by grant RVP-77120.

References
1. Ito, K. Moths and lamps. J. Noct. Ecol. 12, 1–9, Fig. 6 (2021).
