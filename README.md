# Error Excerpt Archive

An HTTP service on Postgres that stores build logs, and shows each error with the lines around it.
