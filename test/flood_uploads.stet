// Like flood.stet, with more rulebooks than fit in the server's memory.
import json
import ./support/harness { Member, outlast, post_with_key }

fn upload_all(member: Member) {
  body = json.object()
    .put("title", "a".repeat(200))
    .put("summary", "a".repeat(2_000))
    .put("rulebook", "a".repeat(200_000))
    .finish()
  for number in 0..100 {
    _ = post_with_key(member, "upload-{number}", "/prototypes", body)
  }
}

fn main() {
  outlast("uploads", "256M", admin => {
    for number in 0..15 { upload_all(admin.admit("uploader-{number}")) }
  })
}
