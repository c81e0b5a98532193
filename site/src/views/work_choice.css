/* It's wide enough for its three buttons to share a row. */
.work-choice { width: 32rem }
