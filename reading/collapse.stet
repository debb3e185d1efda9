// What measuring does to the stored numbers.
import ../engine/running/kernels { Pattern }

const parts_per_job = 1 << 18

// Divides the parts that the pattern picks by `norm`, and makes the others 0.
pub fn collapse(edit parts: [F64], pattern: Pattern, norm: F64) {
  claim every at, part in parts {
    identical(part, if pattern.picks(at) { (old parts)[at] / norm } else { 0.0 })
  }

  parts.parallel_chunks(
    parts_per_job,
    (start, edit job) => collapse_job(edit job, start, pattern, norm),
  )
}

simd fn collapse_job(edit job: [F64], start: Size, pattern: Pattern, norm: F64) {
  claim every at, part in job {
    identical(part, if pattern.picks(start + at) { (old job)[at] / norm } else { 0.0 })
  }

  for at in 0..job.size {
    job[at] = if ((start + at) & pattern.mask) == pattern.value { job[at] / norm } else { 0.0 }
  }
}
