.question p { margin: 0 0 0.3rem; font-size: 0.95rem; font-weight: 600 }

/* "Not sure" is where every question starts, so it shouldn't look like a job done. */
.choices .unsure:has(:checked) {
  border: 1px dashed var(--foreground);
  color: inherit;
  background: light-dark(#fdf0c2, #4a3c0e);
}

.precaution {
  margin-top: 0.375rem;
  padding: 0.5rem 0.65rem;
  border-radius: var(--radius);
  font-size: 0.875rem;
  color: #1b1b1b;
  background: var(--cone-orange);
}
