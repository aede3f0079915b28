.onward { border-color: transparent; background: var(--good); color: #fff }
