stet 56 sha384:658c0ceddce032c2ec93ad0d6c2df790ca35b82e3f3ce2910de0543e517042ed50e513aa28f6096ac7d51be6bb79e9c1

// The sites that the page may load from or send to. It checks each address against this as it runs (stet doc NEEDS, Pages).
limits site
  may connect to self

  // A trial reaches only the strips. Nothing that ranks, scores or reports may read it.
  only site/src/views/trial_bar, site/src/views/trial_strip may use site/src/state/trial.stet

  // There's one appraisal, which is the saved project's.
  only site/src/state/desk may use Storage, site/src/rules/project.Project.appraisal
  only site/src/rules/project may use site/src/rules/appraisal.appraise
  only site/src/rules/appraisal, site/src/rules/project may use site/src/rules/option.assess

ui site/
