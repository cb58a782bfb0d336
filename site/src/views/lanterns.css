.candidate { margin: 0; font-weight: 600 }
