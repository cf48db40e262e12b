.consequence {
  padding: 0.9rem 1rem;
  border: 1px solid color-mix(in srgb, var(--luck) 40%, transparent);
  border-radius: 10px;
  background: color-mix(in srgb, var(--luck) 9%, #fffaec);
}

.went-well { --luck: #1d6b45 }
.went-oddly { --luck: #68407e }
.went-badly { --luck: var(--red) }

p.eyebrow { color: var(--luck) }
.story { font-size: 1.2rem; line-height: 1.3 }
