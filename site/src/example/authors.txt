Name | Institutions | Roles
Ingrid Solberg | Department of Ecology, University of Northmere, Tromsø, Norway | Conceptualization, Investigation, Methodology, Writing – original draft
Wei Zhang | Lakeshore Institute of Entomology, Kunming, China; Department of Ecology, University of Northmere, Tromsø, Norway | Formal analysis, Investigation, Visualization, Writing – original draft
María José Quispe | Centro Andino de Biodiversidad, Cusco, Peru | Investigation, Data curation
Amara Okafor | Rift Valley Pollinator Centre, Nakuru, Kenya | Investigation, Validation
Wen Zhang | Lakeshore Insitute of Entomology, Kunming, China | Software, Formal analysis
Jean-Luc Moreau | Observatoire de la Nuit, Grenoble, France | Methodology, Resources
Anders Olsen | Dept. of Ecology, Univ. of Northmere, Tromso, Norway | Investigation
Priya Nair | Western Ghats Field Station, Kochi, India | Investigation, Data curation
Wanda Zielinski | Alder University, USA | Formal analysis, Validation
Tomás Huamán | Centro Andino de Biodiversidad, Cusco, Peru | Investigation
Femke van Dijk | Observatoire de la Nuit, Grenoble, France; Dept. of Ecology, Univ. of Northmere, Tromso, Norway | Software, Visualization
Kamau Njoroge | Rift Valley Pollinator Centre, Nakuru, Kenya | Investigation
Hannah Brooks | University of Alder, USA | Resources, Writing – review & editing
Yuki Tanaka | Lakeshore Institute of Entomology, Kunming, China
Rahul Menon | Western Ghats Field Station, Kochi, India | Investigation
Élodie Garnier | Observatoire de la Nuit, Grenoble, France | Project administration
Samuel Adeyemi | Rift Valley Pollinator Centre, Nakuru, Kenya; Alder University, USA | Supervision, Writing – review & editing
Noor Haddad | Alder University, USA | Data curation
Lucía Paredes | Centro Andino de Biodiversidad, Cusco, Peru | Funding acquisition, Supervision
Min-jun Park | Lakeshore Institute of Entomology, Kunming, China | Methodology, Writing – review & editing
Ruth Lindqvist | Department of Ecology, University of Northmere, Tromsø, Norway | Conceptualization, Funding acquisition, Supervision, Writing – review & editing
