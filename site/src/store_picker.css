.picker { --gap: 0.375rem }
