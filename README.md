# partlife

Works out how long equipment parts last, from a workshop's records. SPEC.md has the brief.
