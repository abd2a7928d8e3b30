/* A whole manuscript would otherwise stretch its field for pages. */
textarea { height: 7.5rem; field-sizing: fixed; font-size: 0.82rem; resize: vertical }
