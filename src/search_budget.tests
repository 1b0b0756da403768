const late = Effort { work: 30_000_000 }
const hurried = Effort { ..late, reads: 30_000_000, has_left_out: true }

expect [Effort {}, late, hurried].map(effort => effort.pace())[..] == [:full, :single, :hurried]

// However much has been read, that takes nothing from a search that has left no route out.
expect Effort { work: 5_000_000, reads: 30_000_000 }.pace() is :full
expect Effort { work: 20_000_000, reads: 30_000_000 }.pace() is :narrow
expect Effort { ..hurried, has_left_out: false }.pace() is :single
