// Pictures for scenes to upload.
import calls { Upload }

// The server goes by a file's first bytes, so this passes for a picture with anything after it.
pub const gif = "GIF89a and then a picture"

// For a photograph or a small copy. The call that it's passed to gives the limit.
pub fn upload_of<max_bytes>(contents: Str) -> Upload<max_bytes> {
  Upload { client_file_name: "a.gif", client_content_type: "image/gif", bytes: concat([contents]) }
}
