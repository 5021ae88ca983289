textarea.tall { min-height: 9rem }
