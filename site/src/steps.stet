// The parts of the form, in the order that they're shown.
import json { Json }

pub table Step  | label: Str {
  paper         | "Paper"
  authors       | "Authors"
  institutions  | "Institutions"
  contributions | "Contributions"
  funding       | "Funding"
  manuscript    | "Manuscript"
  finish        | "Finish"
}

pub Step is Json
