# The Hydrant Inspection Drive
Plans a fire truck's drive along every street that's due for hydrant checks.
