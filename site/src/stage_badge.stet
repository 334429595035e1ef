import ../../share/discount { Stage }

pub table stage_label(stage: Stage) -> Str {
  :waiting   => "Waiting"
  :running   => "Running"
  :scheduled => "Approved"
  :missed    => "Missed"
  :declined  => "Declined"
  :withdrawn => "Withdrawn"
  :finished  => "Finished"
}

pub view StageBadge(stage: Stage) {
  <span
    class="badge"
    class.warning={stage is :waiting}
    class.primary={stage is :running}
    class.success={stage is :scheduled}
    class.danger={stage is :missed | :declined}
  >
    {stage_label(stage)}
  </span>
}
