// Follows snow, packed ice and salt on each lane through a storm, for a dispatcher's console.
