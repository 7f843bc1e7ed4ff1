import ../../share/progress { Progress }

pub view ProgressBadge(progress: Progress) {
  <span class="status" class.warning={progress == :waiting} class.success={progress == :arrived}>
    {progress.label}
  </span>
}
